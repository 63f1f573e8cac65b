form { margin-top: 0.75rem; box-shadow: var(--shadow); scroll-margin-top: 4rem }
input { flex: 1 1 9rem; width: auto }

.roster { display: grid; grid-template-columns: repeat(auto-fill, minmax(9rem, 1fr)); gap: 0.75rem; margin: 0; padding: 0 }
.roster li { display: flex; gap: 0.6rem; align-items: center; margin: 0; line-height: 1.25; overflow-wrap: anywhere }
.roster small { display: block; color: var(--muted-foreground) }
