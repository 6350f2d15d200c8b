/* What depends on the window's size is in ../layouts.css. */
main { margin: 0 auto; padding-block: 0.8rem 3rem }

header { display: flex; align-items: center; gap: 0.25rem; margin-bottom: 0.6rem }
hgroup { display: flex; flex: 1; flex-wrap: wrap; align-items: baseline; gap: 0 1rem }
h1 { margin: 0; font-size: clamp(1.25rem, 4vw, 1.9rem) }
hgroup p { margin: 0; color: var(--muted-foreground); font: italic 1.05rem var(--font-heading) }

.game { display: grid }
aside { border: 1px solid var(--rule); border-radius: 10px; background: var(--panel) }

.practice { grid-template-rows: auto 1fr }
.practice > :global(.practice-bar) { align-self: start }

.practice aside {
  position: relative;
  border: 1px dashed var(--practice);
  background: var(--practice-panel);
}

/* The panel is packed closer for the forecast, which takes up the slack so the sliders stay put. */
.practice :global(.sliders) { gap: 0 }
.practice :global(.verdict) { padding: 0.5rem 0.7rem; font-size: 0.88rem }
.practice :global(:is(.forecast, .verdict:not(:has(+ .forecast)))) { flex: 1 1 auto }

.legend {
  position: absolute;
  top: 0;
  left: 50%;
  translate: -50% -50%;
  margin: 0;
  padding: 0 0.7rem;
  border-radius: 1rem;
  background: var(--practice);
  color: var(--panel);
  font-size: 0.8rem;
  font-weight: 600;
  white-space: nowrap;
}

.onward {
  justify-self: start;
  margin-top: 0.3rem;
  border: 1px solid var(--rule);
  background: var(--panel);
}

.note { margin: 0; font-size: 0.93em }
.note:not(.danger) { color: var(--muted-foreground) }
