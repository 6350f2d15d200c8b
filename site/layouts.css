/* The page's three layouts. Every window gets exactly one, and none builds on another, so the two
   for phones repeat what they have in common. The sheets in src/ have what's the same in all. */

main {
  /* With its boards the lawn is 728 wide and 588 high (src/drawing/svg.stet), a shape of 1.2381.
     That's rounded down where the lawn has to fit the screen, and up where it only limits the
     page's width. One figure for both would move the page by a pixel or two. */
  --lawn-shape-down: 1.238;
  --lawn-shape-up: 1.24;

  /* Where the panel is beside the lawn, the page's width is limited by the window's height. */
  --round-lawn: 10rem;
  --lawn-width: calc((100dvh - var(--round-lawn)) * var(--lawn-shape-up));
  --widest-page: max(62rem, min(84rem, var(--lawn-width) + var(--panel-width) + 3.25rem));
}

/* A touch screen has taller tabs and buttons. */
@media (pointer: coarse) {
  main { --round-lawn: 12rem }
}

/* Desktop. The panel is beside the lawn, and both fit the window. */
@media (width >= 52rem) and (height >= 32rem) {
  main { --panel-width: 21rem; max-width: var(--widest-page); padding-inline: 1rem }
  .game, .book { grid-template-columns: 1fr var(--panel-width); gap: 1.25rem }
  .book { margin-top: 2rem }

  .game aside {
    display: grid;
    grid-template-rows: auto 1fr;
    gap: clamp(0.6rem, 3.5dvh - 0.9rem, 1.4rem);
    padding: 1rem;
  }

  .buttons { display: grid; grid-template-columns: repeat(6, 1fr); gap: 0.5rem }
  .buttons button { grid-column: span 3 }
  .buttons :is(.primary, .now-showing) { grid-column: 1 / -1 }
  .buttons .primary:has(+ .to-practice) { grid-column: span 4 }
  .buttons .to-practice { grid-column: span 2; height: auto }

  /* The bar goes in the room that's left under the lawn, and the panel reaches down beside it. */
  .game.practice { row-gap: 0.5rem }
  .practice-bar { grid-area: 2 / 1 }
  .gardener { flex-basis: 12rem; font-size: 1rem }

  /* The lawn sets the panel's height. If the last stroke's contacts don't fit, they scroll. */
  .game.practice aside {
    display: flex;
    flex-direction: column;
    grid-area: 1 / 2 / 3;
    gap: 0.5rem;
    contain: size;
    contain-intrinsic-height: 38rem;
  }

  .practice .verdict { min-height: 2.5rem; overflow-y: auto; align-content: safe center }
}

/* Upright, as on a phone. The lawn is as wide as the screen, and the panel is under it. */
@media (orientation: portrait) and (width < 52rem) {
  main { padding-inline: 0.5rem }
  main > header p { display: none }
  .game { grid-template-columns: 1fr; gap: 0.6rem }
  .book { grid-template-columns: 1fr; gap: 0.8rem; margin-top: 1.2rem }

  /* The buttons come straight after the lawn, so that a stroke can be played and watched. */
  .game aside { display: grid; gap: clamp(0.6rem, 3.5dvh - 0.9rem, 1.4rem); padding: 0.7rem }
  .buttons { order: -3 }
  .forecast { order: -2 }
  .verdict { order: -1 }
  .scorecard { order: 1 }

  .buttons { display: grid; grid-template-columns: 1fr auto auto; gap: 0.35rem }
  .buttons button { height: auto; padding-inline: 0.55rem; white-space: nowrap }
  .to-practice { grid-area: 2 / 1 / 3 / -1; min-height: 2.5rem }
  .now-showing { align-self: center }

  /* The bar goes between the lawn and the panel. */
  .practice-bar { grid-area: 2 / 1 }
  .practice-bar button { min-height: 2.5rem; padding-inline: 0.55rem }
  .gardener { flex-basis: 8rem; min-width: calc(100% - 12rem); min-height: 3em; font-size: 0.95rem }

  .game.practice aside {
    display: flex;
    flex-direction: column;
    gap: 0.5rem;
    margin-top: 0.6rem;
    padding-top: 1.1rem;
  }
}

/* Sideways, as on a phone or in a short window. A swipe on the lawn doesn't scroll, so the panel
   goes beside it, to be swiped on. The lawn and the diagram each fit the screen. */
@media (orientation: landscape) and ((width < 52rem) or (height < 32rem)) {
  main {
    --panel-width: max(17rem, 100% - (100svh - 1rem) * var(--lawn-shape-down) - 0.75rem);
    max-width: var(--widest-page);
    padding-inline: 1rem;
  }

  main > header p { display: none }
  .game, .book { grid-template-columns: minmax(0, 1fr) var(--panel-width) }
  .book { gap: 0.8rem; margin-top: 1.2rem }

  /* The lawn stays in view as the panel goes by. The game is a swipe taller than the lawn, so that
     no swipe can carry the whole lawn past. */
  .game { gap: 0.6rem 0.75rem; min-height: calc(min(100svh, 32rem) + 12rem) }
  .game > .court { position: sticky; top: 0.5rem; scroll-margin: 0.5rem }

  .game aside {
    display: flex;
    flex-flow: row wrap;
    align-content: start;
    gap: 0.6rem 0.35rem;
    padding: 0.7rem;
  }

  .game aside > :not(.legend) { flex: 1 1 100% }
  .buttons > * { flex: 1 1 45%; order: -3 }
  .forecast { order: -2 }
  .verdict { order: -1 }
  .scorecard { order: 1 }

  /* Strike stays in view too. It can only stick within its parent, so the buttons are laid out by
     the panel itself. Whatever gets the focus is scrolled clear of it. */
  .buttons { display: contents }
  .buttons button { height: auto; padding-inline: 0.55rem; white-space: nowrap }
  .buttons > .primary { flex-basis: 60% }
  .buttons > .to-practice { flex-basis: 30%; min-height: 2.5rem }
  .buttons > :is(.primary, .to-practice) { position: sticky; top: 2px; z-index: 1 }
  .slider input, .buttons > :not(.primary, .to-practice) { scroll-margin-top: 5rem }
  .now-showing { align-self: center }

  /* The bar goes over the panel, and is only as wide. */
  .practice > .court { grid-row: span 2 }
  .practice-bar { grid-area: 1 / 2 }
  .practice-bar button { min-height: 2.5rem; padding-inline: 0.55rem }
  .gardener { flex-basis: 8rem; min-width: calc(100% - 12rem); min-height: 3em; font-size: 0.95rem }
  .ways-out { flex-wrap: wrap }
  .ways-out svg { display: none }
  .game.practice aside { margin-top: 0.6rem; padding-top: 1.1rem }
}
