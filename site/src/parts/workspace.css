.workspace { width: 100%; max-width: 92rem; margin-inline: auto }
.notes { outline: none }
.notes > header { display: grid; gap: 0.5rem; overflow-wrap: anywhere; scroll-margin-top: 6rem }
.notes > header :global(:is(h1, p)) { margin: 0 }
.notes :global(h2:not(dialog *)) { margin: 0; font-size: 1.1rem }

@media screen and (min-width: 861px) {
  .workspace {
    display: grid;
    grid-template: minmax(0, 1fr) / minmax(0, 1fr) 1.25rem min(var(--notes-width), 46%);
    height: calc(100dvh - var(--look-bars));
    padding-left: 1.25rem;
  }

  .source { display: grid; grid-template-rows: minmax(0, max-content); padding-block: 1rem }

  .notes {
    position: relative;
    display: grid;
    grid-template-columns: minmax(0, 1fr);
    gap: 1rem;
    align-content: start;
    overflow-y: auto;
    padding: 1rem 1.25rem 2rem 0.25rem;
  }

  .notes:has(:global(.line-panel)) > :global(.prompt.until-selected) { display: none }

  .divider { cursor: col-resize; background: linear-gradient(var(--border) 0 0) center / 3px 3rem no-repeat }
  .divider:is(:hover, :focus-visible) { background-image: linear-gradient(var(--ring) 0 0) }
}

@media print, (max-width: 860px) {
  .workspace { display: grid; grid-template-columns: minmax(0, 1fr); gap: 1rem; align-content: start; padding: 1rem 0.75rem 2rem }
  .workspace:has(:global(.line-panel)) { padding-bottom: 52dvh }

  /* The sheet may open over the lines that are being dragged to, so it lets the mouse through. */
  .workspace:has(:global(.picker.held)) :global(.line-panel) { pointer-events: none }
  .workspace:has(:global(.picker.held.dragging)) :global(.line-panel) { opacity: 0.1 }

  /* A prompt is above the code here, so it stays when a form opens, or the code would jump. */
  .notes { display: contents }
  .notes > header, .notes > :global(.prompt) { order: -1 }
  .divider { display: none }
}
