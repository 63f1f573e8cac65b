.listing {
  --row: 20px;
  display: flex;
  flex-direction: column;
  min-width: 0;
  min-height: 0;
  overflow: hidden;
  border: 1px solid var(--border);
  border-radius: var(--radius);
  background: var(--card);
  box-shadow: var(--shadow);
}

header {
  display: flex;
  gap: 1rem;
  justify-content: space-between;
  padding: 0.5rem 0.9rem;
  border-bottom: 1px solid var(--border);
  color: var(--muted-foreground);
  font-size: 0.82rem;
}

header strong { color: var(--foreground); font-family: var(--font-code) }

.scroller { display: flex; align-items: start; overflow: auto; padding-block: 0.5rem }
.code { position: relative; flex: 1 0 auto }
.code :global(.code-lines) { max-height: none; padding-block: 0; overflow: visible; line-height: var(--row) }
