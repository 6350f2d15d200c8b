polyline { fill: none; stroke: var(--trace); stroke-linecap: round; stroke-linejoin: round }

.guide { animation: appear 0.3s }
.lane { opacity: 0.3 }
.center { stroke-width: 2; stroke-dasharray: 0.1 7 }
.ring { cursor: grab }
.ring circle { fill: #fff3; stroke: var(--ball); stroke-width: 3.5 }

.ring .halo {
  fill: transparent;
  stroke: #fff;
  stroke-width: 1.2;
  stroke-dasharray: 3 3.6;
  opacity: 0.75;
}

.ring:hover .halo { fill: #fff4 }

.true-path { pointer-events: none; filter: drop-shadow(0 0 1px #000a) }
.true-path polyline { stroke-width: 2.5 }
.stop { fill: var(--ball); fill-opacity: 0.6; stroke: var(--trace); stroke-width: 1.5 }

.caption { pointer-events: none }
.caption rect { fill: #10280fcc }
.caption text { fill: #fff; font-size: 13px; text-anchor: middle; dominant-baseline: central }

.mallet { cursor: grab }
.mallet .shadow { fill: #0004 }
.mallet .head { fill: #d9a866; stroke: #6b4420; stroke-width: 1 }
.mallet .bands { stroke: #6b4420; stroke-width: 2.5 }
.mallet .shaft { fill: #47290f }

.tracks polyline { stroke-width: 2.5; opacity: 0.45 }
.mark { fill: #fff }
.ripple { fill: none; stroke: #fff; stroke-width: 3; opacity: 0; animation: ripple 0.6s ease-out }

@keyframes appear { from { opacity: 0 } }
@keyframes ripple { from { opacity: 1; transform: scale(0.3) } }

/* The labels are enlarged where the lawn is drawn small. That goes by the screen's shorter side,
   and not by the layout, since a tablet has a phone's layout and a large lawn. */
@media (width < 32rem) or (height < 32rem) {
  .caption > * { transform: scale(1.6) }
}
