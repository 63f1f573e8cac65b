.report { background: var(--background) }
.report h2 { font-size: 1.1rem }
.counts { --gap: 0.4rem }
.told { display: flex; flex-wrap: wrap; gap: 0.2rem 0.6rem; align-items: center }
