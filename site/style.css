@import "stet/look";

@palette { color: #1f6b4a; gray: warm }

:root {
  --radius: 10px;
  --font-size: 15px;
  --font-heading: "Iowan Old Style", "Palatino Linotype", Palatino, Charter, Georgia, serif;
  --font-code: ui-monospace, "SF Mono", Menlo, Consolas, "DejaVu Sans Mono", monospace;
  --paper: light-dark(#f7f4ec, #161512);
  --shadow: 0 1px 2px #0000000d, 0 8px 24px -12px #00000026;
}

body { background: var(--paper) }

/* A tone is the color of a verdict, wherever that's shown. */
.tone-mine { --tone: light-dark(#2b5fc4, #8fb3ff) }
.tone-found { --tone: light-dark(#1d7547, #6fd39c) }
.tone-missed { --tone: light-dark(#c23a1f, #ff9079) }
.tone-decoy { --tone: light-dark(#7c46b8, #c9a4f5) }
.tone-waiting { --tone: light-dark(#955f00, #f0bc5a) }
.tone-quiet { --tone: light-dark(#6b675e, #a8a49a) }

.eyebrow {
  margin: 0;
  color: var(--muted-foreground);
  font: 600 0.75rem/1.4 var(--font-sans);
  letter-spacing: 0.07em;
  text-transform: uppercase;
}

.sheet {
  display: flex;
  flex-direction: column;
  gap: 0.7rem;
  min-width: 0;
  padding: 1rem 1.15rem;
  border: 1px solid var(--border);
  border-radius: var(--radius);
  background: var(--card);
  overflow-wrap: anywhere;
}

.sheet :is(h2, h3, p) { margin: 0 }
.sheet h3 { font-size: 1.1rem }

/* The excerpts and the listing draw code through extra/code_view, on their own backgrounds. */
.sheet .code-lines, .listing .code-lines { background: none }

.shell > header > .brand { margin-inline: 0 }

@media (prefers-reduced-motion: no-preference) {
  @keyframes caught {
    from { opacity: 0; transform: scale(0.3) rotate(-40deg) }
    60% { opacity: 1; transform: scale(1.2) rotate(10deg) }
  }
}
