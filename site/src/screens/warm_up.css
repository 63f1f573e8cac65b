.warm-up { --beetle-size: 2.5rem; display: grid; gap: 0.5rem; min-width: 0 }
.warm-up :global(.listing) { --row: 27px }
.warm-up :global(.code-lines) { font-size: 0.95rem }

p { display: flex; gap: 0.7rem; align-items: center; min-height: 3rem; margin: 0 }
[data-outcome="caught"] p { color: var(--success); font-weight: 600 }
[data-outcome="caught"] :global(.beetle) { animation: caught 0.6s }

@media (max-width: 860px) {
  .warm-up :global(.code-lines) { font-size: 0.82rem }
}
