.practice-bar { display: flex; flex-wrap: wrap; align-items: center; gap: 0.35rem 0.5rem }
.ways-out { display: flex; flex: auto; gap: 0.5rem }
.ways-out button { flex: auto }
button { border: 1px solid var(--practice); background: var(--practice-panel) }
button:disabled { border-color: var(--rule) }

/* His words have a place of their own even while he's silent, so that nothing moves as they go. */
.gardener {
  display: flex;
  flex-grow: 1000;
  align-items: center;
  gap: 0.4rem;
  margin: 0;
  font-family: var(--font-heading);
  font-style: italic;
  line-height: 1;
}
