.buttons { display: grid; gap: 0.5rem }
.primary { min-height: 3rem; font-size: 1.1rem }
.now-showing { margin: 0; font: italic 1rem / 2rem var(--font-heading); text-align: center }

@media (width >= 52rem) and (height >= 32rem) {
  .buttons { grid-template-columns: repeat(6, 1fr) }
  button { grid-column: span 3 }
  .primary, .now-showing { grid-column: 1 / -1 }
  .primary:has(+ .to-practice) { grid-column: span 4 }
  .to-practice { grid-column: span 2; height: auto }
}

@media (width < 52rem) or (height < 32rem) {
  .buttons { grid-template-columns: 1fr auto auto; gap: 0.35rem }
  .now-showing { align-self: center }
  .buttons button { height: auto; padding-inline: 0.55rem; white-space: nowrap }
  .to-practice { grid-area: 2 / 1 / 3 / -1; min-height: 2.5rem }
}

/* On a phone that's held sideways, Strike stays beside the lawn as the panel goes by. It can only
   stick within its parent, so the buttons are laid out by the panel itself. */
@media (orientation: landscape) and ((width < 52rem) or (height < 32rem)) {
  .buttons { display: contents }
  .buttons > * { flex: 1 1 45%; order: -3 }
  .buttons > .primary { flex-basis: 60% }
  .buttons > .to-practice { flex-basis: 30% }
  .primary, .to-practice { position: sticky; top: 2px; z-index: 1 }
  .buttons > :not(.primary, .to-practice) { scroll-margin-top: 5rem }
}
