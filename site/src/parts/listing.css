.listing {
  --row: 20px;
  isolation: isolate;
  display: grid;
  grid-template-columns: max-content minmax(max-content, 1fr);
  min-width: 0;
  overflow: auto;
  border: 1px solid var(--border);
  border-radius: var(--radius);
  background: var(--card);
  box-shadow: var(--shadow);
}

@media (pointer: coarse) {
  .listing { --row: 28px }
}

header {
  position: sticky;
  z-index: 2;
  top: 0;
  display: flex;
  gap: 1rem;
  align-items: center;
  justify-content: space-between;
  height: 2.2rem;
  padding-inline: 0.9rem;
  border-bottom: 1px solid var(--border);
  background: var(--card);
  color: var(--muted-foreground);
  font-size: 0.82rem;
  white-space: nowrap;
}

header strong { color: var(--foreground); font-family: var(--font-code) }

.code { position: relative; margin-block: 0.5rem }

.code :global(.code-lines) {
  position: relative;
  max-height: none;
  padding-block: 0;
  overflow: visible;
  line-height: var(--row);
}

/* Nothing in a line, such as an invisible character's badge, may push the code out from under its rows. */
.code :global(.code-line) { height: var(--row) }

.tints, .pins, .heat { display: grid; grid-template-rows: repeat(var(--lines), var(--row)) }
.tints { position: absolute; inset: 0 }

/* The wide margins stop a row from being scrolled sideways, or under the lanes, as it's shown. */
.tints div, .code :global(.picker button) { scroll-margin: 5rem 100vw }

/* On a narrow window, a line has to be above the sheet that covers the lower half. */
@media (max-width: 860px) {
  .tints div { scroll-margin-bottom: 56dvh }
}

.tint { background: color-mix(in srgb, var(--tone) 11%, transparent) }
.tints .lit { background: light-dark(#ffc80047, #ffc8002b); box-shadow: inset 3px 0 #e0a400 }

.lanes { position: sticky; z-index: 3; left: 0; display: flex }
.lane { border-right: 1px solid var(--border); background: var(--muted) }
.lane header { justify-content: center; padding-inline: 0.45rem; background: var(--muted); font-size: 0.75rem }

.pins {
  grid-auto-flow: column dense;
  grid-auto-columns: minmax(0, 1.3rem);
  column-gap: 2px;
  justify-content: center;
  max-width: 6rem;
  padding: 0.5rem 0.35rem;
}

.pin {
  margin-block: 1px;
  overflow: hidden;
  border: 1.5px solid var(--tone);
  border-radius: 6px;
  background: var(--tone);
  color: var(--card);
  font: 700 0.72rem/calc(var(--row) - 4px) var(--font-sans);
  text-align: center;
}

.pin.echo { border-style: dashed; background: none; color: var(--tone) }

.heat { padding-block: 0.5rem; font: 600 0.72rem/calc(var(--row) - 2px) var(--font-sans) }

.heat div {
  margin-block: 1px;
  padding-left: 0.3rem;
  background: linear-gradient(to right, light-dark(#b9cdf3, #35508a) var(--share), transparent 0);
}
