/* The lawn is as large as will fit in the window, with the panel beside it. */
main {
  --panel-width: 21rem;
  --round-lawn: 10rem;
  max-width: max(62rem, min(84rem, (100dvh - var(--round-lawn)) * 1.24 + var(--panel-width) + 3.25rem));
  margin: 0 auto;
  padding: 0.8rem 1rem 3rem;
}

/* A touch screen has taller tabs and buttons. */
@media (pointer: coarse) {
  main { --round-lawn: 12rem }
}

header { display: flex; align-items: center; gap: 0.25rem; margin-bottom: 0.6rem }
hgroup { display: flex; flex: 1; flex-wrap: wrap; align-items: baseline; gap: 0 1rem }
h1 { margin: 0; font-size: clamp(1.25rem, 4vw, 1.9rem) }
hgroup p { margin: 0; color: var(--muted-foreground); font: italic 1.05rem var(--font-heading) }

.game { display: grid; grid-template-columns: 1fr var(--panel-width); gap: 1.25rem }

aside {
  display: grid;
  grid-template-rows: auto 1fr;
  gap: clamp(0.6rem, 3.5dvh - 0.9rem, 1.4rem);
  padding: 1rem;
  border: 1px solid var(--rule);
  border-radius: 10px;
  background: var(--panel);
}

/* The bar goes in the room that's left under the lawn, and the panel reaches down beside it. */
.practice { grid-template-rows: auto 1fr; row-gap: 0.5rem }
.practice > :global(.practice-bar) { grid-area: 2 / 1; align-self: start }

.practice aside {
  position: relative;
  display: flex;
  flex-direction: column;
  grid-area: 1 / 2 / 3;
  gap: 0.5rem;
  border: 1px dashed var(--practice);
  background: var(--practice-panel);
}

/* The panel is packed closer for the forecast, which takes up the slack so the sliders stay put. */
.practice :global(.sliders) { gap: 0 }
.practice :global(.verdict) { padding: 0.5rem 0.7rem; font-size: 0.88rem }
.practice :global(:is(.forecast, .verdict:not(:has(+ .forecast)))) { flex: 1 1 auto }

/* The lawn sets the panel's height. If there are more contacts than fit, the last stroke's give way. */
@media (width >= 52rem) and (height >= 32rem) {
  .practice aside { contain: size; contain-intrinsic-height: 38rem }
  .practice :global(.verdict) { min-height: 2.5rem; overflow-y: auto; align-content: safe center }
  .practice :global(.forecast) { flex-shrink: 0 }
}

.legend {
  position: absolute;
  top: 0;
  left: 50%;
  translate: -50% -50%;
  margin: 0;
  padding: 0 0.7rem;
  border-radius: 1rem;
  background: var(--practice);
  color: var(--panel);
  font-size: 0.8rem;
  font-weight: 600;
  white-space: nowrap;
}

.onward {
  justify-self: start;
  margin-top: 0.3rem;
  border: 1px solid var(--rule);
  background: var(--panel);
}

.note { margin: 0; font-size: 0.93em }
.note:not(.danger) { color: var(--muted-foreground) }

@media (width < 52rem) or (height < 32rem) {
  main { padding-inline: 0.5rem }
  hgroup p { display: none }
  .game { grid-template-columns: 1fr; gap: 0.6rem }

  /* The buttons come straight after the lawn, so that a stroke can be played and watched. */
  aside { grid-template-rows: none; padding: 0.7rem }
  aside > :global(.buttons) { order: -3 }
  aside > :global(.forecast) { order: -2 }
  aside > :global(.verdict) { order: -1 }
  aside > :global(.scorecard) { order: 1 }
  .practice aside { grid-area: auto; margin-top: 0.6rem; padding-top: 1.1rem }
}

/* A phone that's held sideways. A swipe on the lawn doesn't scroll, so the panel goes beside it, to
   be swiped on. The lawn fits the screen, and stays in view as the panel goes by. */
@media (orientation: landscape) and ((width < 52rem) or (height < 32rem)) {
  main {
    --panel-width: max(17rem, 100% - (100svh - 1rem) * 1.238 - 0.75rem);
    padding-inline: 1rem;
  }

  /* It's a swipe taller than the lawn, so that no swipe can carry the whole lawn past. */
  .game {
    grid-template-columns: minmax(0, 1fr) var(--panel-width);
    gap: 0.6rem 0.75rem;
    min-height: calc(min(100svh, 32rem) + 12rem);
  }

  .game > :global(.court) { position: sticky; top: 0.5rem; scroll-margin: 0.5rem }
  .practice > :global(.court) { grid-row: span 2 }
  .practice > :global(.practice-bar) { grid-area: 1 / 2 }

  .game aside { display: flex; flex-flow: row wrap; align-content: start; gap: 0.6rem 0.35rem }
  .game aside > :global(:not(.legend)) { flex: 1 1 100% }
}
