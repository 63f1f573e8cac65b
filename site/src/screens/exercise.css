.curtain { display: grid; gap: 1rem; place-content: center; justify-items: center; min-height: 70dvh; padding: 1.5rem; text-align: center }
.curtain > :global(svg) { width: 3rem; height: 3rem; color: var(--muted-foreground) }
.curtain :is(h1, p) { margin: 0 }
.curtain p { color: var(--muted-foreground) }
.curtain .row { justify-content: center }
