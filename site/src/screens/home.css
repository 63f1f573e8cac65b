.home { display: grid; grid-template-columns: minmax(0, 1fr); gap: 2.5rem; align-content: start; width: 100%; max-width: 74rem; margin-inline: auto; padding: 2.5rem 1.5rem 4rem }

.hero { display: grid; grid-template-columns: 1fr 1fr; gap: 3rem; align-items: center }
.pitch { display: grid; gap: 1rem; justify-items: start }
.pitch h1 { margin: 0; font-size: clamp(1.9rem, 3.6vw, 2.8rem); line-height: 1.1 }
.pitch em { display: block; color: var(--primary-text); font-weight: 400 }
.pitch h1 + p { max-width: 30rem; margin: 0; color: var(--muted-foreground); font-size: 1.1rem }

.rules {
  display: grid;
  grid-template-columns: repeat(auto-fit, minmax(15rem, 1fr));
  gap: 2rem;
  padding-top: 2rem;
  border-top: 1px solid var(--border);
}

.rules div { display: grid; grid-template-columns: auto 1fr; gap: 0.35rem 0.6rem; align-content: start; align-items: center }
.rules :global(svg) { color: var(--primary-text) }
.rules h3 { margin: 0; font-size: 1.1rem }
.rules p { grid-column: 2; margin: 0; color: var(--muted-foreground) }

@media (max-width: 860px) {
  .home { padding: 1.5rem 1rem 3rem }
  .hero { grid-template-columns: minmax(0, 1fr); gap: 1.5rem }
}
