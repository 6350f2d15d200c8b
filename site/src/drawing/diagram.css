.diagram { display: block; width: 100% }
text { font-family: var(--font-heading); text-anchor: middle; dominant-baseline: central }

.frame { fill: none; stroke: var(--print) }
.hatch { stroke: #6f7d5a; stroke-width: 1.3 }
.hedge { fill: none; stroke-linecap: round }
.bed { stroke: #6f7d5a }

.hoop { fill: var(--print); opacity: 0.45 }
.hoop.passed { opacity: 1 }
.hoop path:not(.point) { stroke: var(--print); stroke-width: 2 }
.hoop text { font-size: 22px; font-style: italic }

.stroke { transition: opacity 0.2s }
.faint { opacity: 0.13 }
.arrow { fill: var(--ink) }

.arrow polyline {
  fill: none;
  stroke: var(--ink);
  stroke-width: 2;
  stroke-linecap: round;
  stroke-linejoin: round;
  stroke-dasharray: 8 6;
}

.arrow.white polyline { stroke-width: 2.5; stroke-dasharray: none }
.arrow.knocked polyline { stroke-dasharray: 0.1 5; stroke-width: 2.5 }
.ending { stroke: #c0160a; stroke-width: 3.5; stroke-linecap: round }

.disc circle {
  fill: color-mix(in srgb, var(--ball) 35%, var(--plate));
  stroke: var(--ink);
  stroke-width: 1.5;
}

.disc text { fill: var(--print); font-size: 11px }
.number circle { fill: var(--print) }
.number text { fill: var(--plate); font-size: 14px; font-weight: 700 }

.key {
  display: flex;
  flex-wrap: wrap;
  justify-content: center;
  gap: 0 1.2rem;
  margin: 0;
  padding: 0;
  font-size: 0.85rem;
  list-style: none;
}

.key li { display: flex; align-items: center; gap: 0.4rem; margin: 0 }
.key svg { width: 36px }

/* In a high-contrast theme, a hoop that hasn't been passed is dotted where it would be faint. */
@media (forced-colors: active) {
  .hoop { opacity: 1 }
  .hoop:not(.passed) path { stroke-dasharray: 2 4 }
}
