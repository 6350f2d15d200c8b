.practice-bar { display: flex; flex-wrap: wrap; align-items: center; gap: 0.35rem 0.5rem }
.ways-out { display: flex; flex: auto; gap: 0.5rem }
.ways-out button { flex: auto }
button { border: 1px solid var(--practice); background: var(--practice-panel) }
button:disabled { border-color: var(--rule) }

/* His words have a place of their own even while he's silent, so that nothing moves as they go. */
.gardener {
  display: flex;
  flex: 1000 1 12rem;
  align-items: center;
  gap: 0.4rem;
  margin: 0;
  font: italic 1rem / 1 var(--font-heading);
}

@media (width < 52rem) or (height < 32rem) {
  button { min-height: 2.5rem; padding-inline: 0.55rem }
  .gardener { flex-basis: 8rem; min-width: calc(100% - 12rem); min-height: 3em; font-size: 0.95rem }
}

/* On a phone that's held sideways, the bar is only as wide as the panel. */
@media (orientation: landscape) and ((width < 52rem) or (height < 32rem)) {
  .ways-out { flex-wrap: wrap }
  .ways-out :global(svg) { display: none }
}
