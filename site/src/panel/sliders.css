.sliders {
  display: grid;
  gap: clamp(0.3rem, 4.5dvh - 1.6rem, 1.2rem);
  margin: 0;
  padding: 0;
  border: 0;
  min-width: 0;
}

.sliders:disabled { opacity: 0.6 }
.slider { display: grid; grid-template-columns: auto 1fr; gap: 0.1rem 0.5rem }
.slider input { grid-column: 1 / -1; width: 100% }

.reading {
  color: var(--muted-foreground);
  font-weight: 400;
  font-variant-numeric: tabular-nums;
  text-align: end;
}
