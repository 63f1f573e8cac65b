.nearby { padding: 0.4rem 0.6rem; border-radius: 8px; background: var(--secondary); font-size: 0.92rem }
.verdicts { --gap: 0.3rem; margin-top: 0.3rem }
