text { text-anchor: middle; dominant-baseline: central; font-weight: 700 }

.approach { fill: #fff; opacity: 0; transition: opacity 0.4s }

.arrows {
  fill: none;
  stroke: #fff;
  stroke-width: 2.5;
  stroke-linecap: round;
  stroke-linejoin: round;
  opacity: 0.45;
}

.hoop-number { fill: #fff; font-family: var(--font-heading); font-size: 23px; opacity: 0.7 }
.next .approach { opacity: 0.13 }
.next .arrows, .next .hoop-number { opacity: 1 }
.marking.passed { opacity: 0.4 }

.iron { fill: #fff; filter: drop-shadow(1.5px 2px 0.6px #0007) }
.iron polyline { stroke: #f3f0e6; stroke-width: 3 }

.ball .shadow { fill: #0004 }
.ball .paint { fill: var(--ball) }
.ball text { fill: var(--on-ball); font-size: 11px }
