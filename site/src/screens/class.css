.bar { display: flex; gap: 2px; height: 0.6rem; overflow: hidden; border-radius: 0.3rem }
.bar span { flex: 1; background: var(--tone, var(--accent)) }
.stack > h2 { margin-top: 0.6rem }
