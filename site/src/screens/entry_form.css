small { margin-bottom: -0.35rem }
.effect { font-size: 0.92rem; font-weight: 600 }

.places { display: flex; flex-wrap: wrap; gap: 0.35rem; align-items: center }
.place { display: flex; gap: 0.4rem; align-items: center; padding: 0.25rem 0.6rem; border: 1px solid var(--input); border-radius: 6px; font-size: 0.87rem }
.place.active { border-color: #e0a400; background: light-dark(#ffc80047, #ffc8002b) }
.place button { display: flex; min-height: 0; padding: 0; background: none; font: inherit }
