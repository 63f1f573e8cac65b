h2 { margin: 0 auto 0 0; font-size: 1.5rem }

.exercises {
  display: grid;
  grid-template-columns: repeat(auto-fill, minmax(min(19rem, 100%), 1fr));
  gap: 1rem;
  margin: 1rem 0 0;
  padding: 0;
}

.exercises li { position: relative; scroll-margin-block: 4rem 8rem; transition: box-shadow 0.15s, border-color 0.15s }
.exercises li:hover { border-color: var(--ring); box-shadow: var(--shadow) }
.exercises h3 { font-size: 1.3rem }
.exercises h3 a { color: inherit; text-decoration: none }

/* The title's link covers its whole card. */
.exercises h3 a::after { position: absolute; inset: 0; content: "" }

.specimens { display: flex; flex-wrap: wrap; gap: 0.25rem; align-items: center; min-height: 1.75rem; padding-right: 2.5rem }
.brief { flex: 1; color: var(--muted-foreground) }
.facts { display: flex; flex-wrap: wrap; gap: 0.5rem; justify-content: space-between; align-items: baseline; font-size: 0.87rem }

.more { position: absolute; top: 0.7rem; right: 0.7rem }
.empty { margin-top: 1rem }

@media (max-width: 30rem) {
  h2 { width: 100% }
}
