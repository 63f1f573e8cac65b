.unread { display: flex; flex-wrap: wrap; gap: 0.5rem; align-items: center; margin-top: 1rem }
.unread p { flex: 1 1 20rem; margin: 0; overflow-wrap: anywhere }
