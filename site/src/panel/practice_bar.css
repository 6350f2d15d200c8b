.practice-bar { display: grid; grid-template-columns: auto 1fr auto auto; align-items: center; gap: 0.5rem }
button { border: 1px solid var(--practice); background: var(--practice-panel) }
button:disabled { border-color: var(--rule) }

.gardener {
  display: flex;
  align-items: center;
  gap: 0.4rem;
  margin: 0;
  font: italic 1rem / 1 var(--font-heading);
}

/* His words have a place of their own even while he's silent, so that nothing moves as they go. */
@media (width < 52rem) {
  .practice-bar { grid-template-columns: 1fr 1fr; gap: 0.35rem }
  button { min-height: 2.5rem; padding-inline: 0.55rem }
  .gardener { min-height: 3em; font-size: 0.95rem }
}
