.home { display: grid; gap: 2.5rem; width: 100%; max-width: 74rem; margin-inline: auto; padding: 2.5rem 1.5rem 4rem }
.home > * { min-width: 0 }

.hero { display: grid; grid-template-columns: 1fr 1fr; gap: 3rem; align-items: center }
.pitch { display: grid; gap: 1rem; justify-items: start }
.pitch h1 { margin: 0; font-size: clamp(1.9rem, 3.6vw, 2.8rem); line-height: 1.1 }
.pitch em { display: block; color: var(--primary-text); font-weight: 400 }
.pitch h1 + p { max-width: 30rem; margin: 0; color: var(--muted-foreground); font-size: 1.1rem }

h2 { margin: 0 auto 0 0; font-size: 1.5rem }

.exercises {
  display: grid;
  grid-template-columns: repeat(auto-fill, minmax(min(19rem, 100%), 1fr));
  gap: 1rem;
  margin: 1rem 0 0;
  padding: 0;
}

.exercises li { position: relative; transition: box-shadow 0.15s, border-color 0.15s }
.exercises li:hover { border-color: var(--ring); box-shadow: var(--shadow) }
.exercises h3 { font-size: 1.3rem }
.exercises h3 a { color: inherit; text-decoration: none }

/* The title's link covers its whole card. */
.exercises h3 a::after { position: absolute; inset: 0; content: "" }

.specimens { display: flex; flex-wrap: wrap; gap: 0.25rem; min-height: 1.75rem; padding-right: 2.5rem }
.brief { flex: 1; color: var(--muted-foreground) }
.facts { display: flex; flex-wrap: wrap; gap: 0.5rem; justify-content: space-between; align-items: baseline; font-size: 0.87rem }

.rules {
  display: grid;
  grid-template-columns: repeat(auto-fit, minmax(15rem, 1fr));
  gap: 2rem;
  padding-top: 2rem;
  border-top: 1px solid var(--border);
}

.rules div { display: grid; grid-template-columns: auto 1fr; gap: 0.35rem 0.6rem; align-content: start; align-items: center }
.rules :global(svg) { color: var(--primary-text) }
.rules h3 { margin: 0; font-size: 1.1rem }
.rules p { grid-column: 2; margin: 0; color: var(--muted-foreground) }

@media (max-width: 860px) {
  .home { padding: 1.5rem 1rem 3rem }
  .hero { grid-template-columns: minmax(0, 1fr); gap: 1.5rem }
}
