.picker { position: absolute; z-index: 1; inset: 0; display: grid; grid-auto-rows: var(--row); user-select: none }

button, button[aria-pressed="true"] {
  width: 100%;
  height: var(--row);
  min-height: 0;
  padding: 0;
  border-radius: 0;
  background: none;
  cursor: pointer;
  outline-offset: -2px;
  transition: none;
}

@media (hover: hover) {
  button:hover { background: light-dark(#0000000d, #ffffff12) }
}
