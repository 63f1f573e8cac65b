.matched {
  display: flex;
  gap: 0.55rem;
  align-items: start;
  margin-inline: -0.5rem;
  padding: 0.5rem;
  border-radius: 8px;
  background: var(--success-soft);
}

.matched small { display: block; color: var(--muted-foreground) }
.matched .mark-buttons { margin-top: 0.4rem }
.mark-buttons:empty { display: none }
.near-miss, .verdict-reason { padding: 0.4rem 0.6rem; border-radius: 8px; background: var(--secondary); font-size: 0.92rem }

details { margin: 0; padding: 0; border: 0 }
summary, .alone { padding: 0; color: var(--muted-foreground); font-size: 0.87rem; font-weight: 400 }
details[open] summary { margin-bottom: 0.6rem }
