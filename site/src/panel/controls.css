.sliders {
  display: grid;
  gap: clamp(0.3rem, 4.5dvh - 1.6rem, 1.2rem);
  margin: 0;
  padding: 0;
  border: 0;
  min-width: 0;
}

.sliders:disabled { opacity: 0.6 }
.slider { display: grid; grid-template-columns: auto 1fr; gap: 0.1rem 0.5rem }
.slider input { grid-column: 1 / -1; width: 100% }

.reading {
  color: var(--muted-foreground);
  font-weight: 400;
  font-variant-numeric: tabular-nums;
  text-align: end;
}

.buttons { display: grid; grid-template-columns: 1fr 1fr; gap: 0.5rem }
.primary { grid-column: 1 / -1; min-height: 3rem; font-size: 1.1rem }

.now-showing {
  grid-column: 1 / -1;
  margin: 0;
  font: italic 1rem / 2rem var(--font-heading);
  text-align: center;
}

@media (width < 52rem) {
  .buttons { grid-template-columns: 1fr auto auto; gap: 0.35rem }
  .primary { grid-column: auto }
  .now-showing { grid-column: auto; align-self: center }
  .buttons button { height: auto; padding-inline: 0.55rem; white-space: nowrap }
}
