.scores { display: grid; grid-template-columns: minmax(0, 1fr); gap: 1rem; align-content: start; width: 100%; max-width: 68rem; margin-inline: auto; padding: 1.5rem 1rem 3rem }
.scores > header { align-items: end }
.scores hgroup { margin-inline-end: auto }
.scores :is(h1, h2, p) { margin: 0 }
.scores .sheet { background: var(--background); padding: 0.5rem 1.25rem; overflow-wrap: normal }
.catch { display: flex; flex-wrap: wrap; gap: 0.2rem }

@media (min-width: 861px) {
  .catch { width: max-content; max-width: 20rem }
}
