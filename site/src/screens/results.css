.tray { --beetle-size: 3.2rem; display: flex; flex-wrap: wrap; gap: 0.4rem }
.tray span { display: flex; animation: caught 0.5s calc(var(--order) * 0.12s) backwards }
