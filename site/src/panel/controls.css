.sliders {
  display: grid;
  gap: clamp(0.3rem, 4.5dvh - 1.6rem, 1.2rem);
  margin: 0;
  padding: 0;
  border: 0;
  min-width: 0;
}

.sliders:disabled { opacity: 0.6 }
.slider { display: grid; grid-template-columns: auto 1fr; gap: 0.1rem 0.5rem }
.slider input { grid-column: 1 / -1; width: 100% }

.reading {
  color: var(--muted-foreground);
  font-weight: 400;
  font-variant-numeric: tabular-nums;
  text-align: end;
}

.buttons { display: grid; gap: 0.5rem }
.primary { min-height: 3rem; font-size: 1.1rem }
.now-showing { margin: 0; font: italic 1rem / 2rem var(--font-heading); text-align: center }

@media (width >= 52rem) {
  .buttons { grid-template-columns: repeat(6, 1fr) }
  button { grid-column: span 3 }
  .primary, .now-showing { grid-column: 1 / -1 }
  .primary:has(+ .to-practice) { grid-column: span 4 }
  .to-practice { grid-column: span 2; height: auto }
}

@media (width < 52rem) {
  .buttons { grid-template-columns: 1fr auto auto; gap: 0.35rem }
  .now-showing { align-self: center }
  .buttons button { height: auto; padding-inline: 0.55rem; white-space: nowrap }
  .to-practice { grid-area: 2 / 1 / 3 / -1; min-height: 2.5rem }
}
