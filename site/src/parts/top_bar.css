nav a { position: relative }

.queue-count {
  min-width: 1.15rem;
  border-radius: 1rem;
  background: light-dark(#955f00, #f0bc5a);
  color: var(--card);
  font: 700 0.72rem/1.15rem var(--font-sans);
  text-align: center;
}

/* On a phone the links are icons along the bottom, and the count sits on its icon's corner. */
@media (max-width: 48rem) {
  .queue-count { position: absolute; top: 0.15rem; left: calc(50% + 0.4rem) }
}

/* There's no room for the page's name beside the links. */
@media (48rem < width < 62rem) {
  header:has(nav) .brand span { position: absolute; clip-path: inset(50%); pointer-events: none }
}
