.practice-bar { display: flex; align-items: center; justify-content: end; gap: 0.5rem }
button { flex: none; border: 1px solid var(--practice); background: var(--practice-panel) }
