.line-panel { border-color: #e0a400; box-shadow: var(--shadow); scroll-margin-block: 1rem }
.line-panel :global(form) { display: contents }

@media screen and (max-width: 860px) {
  .line-panel {
    position: fixed;
    z-index: 50;
    inset: auto 0 0;
    max-height: 52dvh;
    overflow-y: auto;
    border-radius: var(--radius) var(--radius) 0 0;
  }

  .line-panel :global(*) { flex-shrink: 0 }
}
