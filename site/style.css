@import "stet/look";

@palette { color: #1f6b4a; gray: warm }

:root {
  --radius: 10px;
  --font-size: 15px;
  --font-heading: "Iowan Old Style", "Palatino Linotype", Palatino, Charter, Georgia, serif;
  --font-code: ui-monospace, "SF Mono", Menlo, Consolas, "DejaVu Sans Mono", monospace;
  --paper: light-dark(#f7f4ec, #161512);
  --shadow: 0 1px 2px #0000000d, 0 8px 24px -12px #00000026;
}

html, body { background: var(--paper) }

/* A tone is the color of a verdict, wherever that's shown. */
.tone-mine { --tone: light-dark(#2b5fc4, #8fb3ff) }
.tone-found { --tone: light-dark(#1d7547, #6fd39c) }
.tone-missed { --tone: light-dark(#c23a1f, #ff9079) }
.tone-decoy { --tone: light-dark(#7c46b8, #c9a4f5) }
.tone-waiting { --tone: light-dark(#955f00, #f0bc5a) }
.tone-quiet { --tone: light-dark(#6b675e, #a8a49a) }

.eyebrow {
  margin: 0;
  color: var(--muted-foreground);
  font: 600 0.75rem/1.4 var(--font-sans);
  letter-spacing: 0.07em;
  text-transform: uppercase;
}

.sheet {
  display: flex;
  flex-direction: column;
  gap: 0.7rem;
  min-width: 0;
  padding: 1rem 1.15rem;
  border: 1px solid var(--border);
  border-radius: var(--radius);
  background: var(--card);
  overflow-wrap: anywhere;
}

.sheet :is(h2, h3, p) { margin: 0 }
.sheet h3 { font-size: 1.1rem }

/* The excerpts and the listing draw code through extra/code_view, on their own backgrounds. */
.sheet .code-lines, .listing .code-lines { background: none }

.shell > header > .brand { margin-inline: 0 }

@media (prefers-reduced-motion: no-preference) {
  @keyframes caught {
    from { opacity: 0; transform: scale(0.3) rotate(-40deg) }
    60% { opacity: 1; transform: scale(1.2) rotate(10deg) }
  }
}

.shell > header { padding-inline: 1.25rem }
.sitter { flex-wrap: nowrap; min-width: 0; margin-left: auto; white-space: nowrap }

.stack > :is(p, ul) { margin: 0 }
.notes .stack { --gap: 0.6rem }

.headline { display: flex; gap: 0.55rem; align-items: center }
.sheet .headline > :is(h2, h3) { flex: 1; font-size: 1rem; line-height: 1.3 }
.note { white-space: pre-line }
.sheet.mark { gap: 0.25rem; padding: 0.6rem 0.6rem 0.7rem 0.9rem }

.tag {
  flex: none;
  min-width: 1.4rem;
  padding-inline: 0.25rem;
  border-radius: 6px;
  background: var(--tone);
  color: var(--card);
  font: 700 0.78rem/1.4rem var(--font-sans);
  text-align: center;
}

.allowance { margin: 0; font-weight: 600 }

.prompt {
  display: flex;
  gap: 0.7rem;
  align-items: center;
  margin: 0;
  padding: 0.9rem 1.1rem;
  border: 1.5px dashed var(--input);
  border-radius: var(--radius);
}

/* Each fault type is a chip, over a radio button or a checkbox that's drawn clear. */
.kinds { display: flex; flex-flow: row wrap; gap: 0.35rem; margin: 0; padding: 0; border: 0 }

.kinds label {
  position: relative;
  display: block;
  margin: 0;
  padding: 0.25rem 0.7rem;
  border: 1px solid var(--input);
  border-radius: 1rem;
  font-size: 0.87rem;
  font-weight: 400;
}

.kinds input { position: absolute; inset: 0; width: 100%; height: 100%; margin: 0; opacity: 0; cursor: pointer }
.kinds label:hover { background: var(--secondary) }
.kinds label:has(:checked) { border-color: var(--primary); background: var(--primary); color: var(--primary-foreground) }
.kinds label:has(:focus-visible) { outline: 2px solid var(--ring); outline-offset: 2px }

article.sheet { gap: 0.45rem; padding: 0.8rem 1rem }
.sheet button.link { font: inherit; white-space: nowrap }
.entry-facts { color: var(--muted-foreground); font-size: 0.87rem }
.outcome { flex: none; color: var(--tone); font-size: 0.85rem; font-weight: 600 }

.quotes { display: grid; gap: 0.6rem; margin: 0 }
.quotes:not(.sheet) { padding: 0 }
.quote p { margin: 0 }
.quote { display: flex; gap: 0.6rem; align-items: start; margin: 0; line-height: 1.35 }
.quote > div { flex: 1; min-width: 0 }
.quote small { color: var(--muted-foreground) }

.excerpt { border-radius: 8px; background: var(--muted) }

@media screen and (min-width: 861px) {
  .excerpt { display: none }
}
