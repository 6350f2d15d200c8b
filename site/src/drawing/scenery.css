.boards { fill: #a9794a }
.board-edge { fill: #7a5230 }
.board-shadow { fill: none; stroke: #0003; stroke-width: 4 }
.grass { fill: #43864a }
.stripe { fill: #4b9151 }
.cast-shadow { fill: #0003 }

.hedge { fill: none; stroke: #17401f; stroke-linecap: round }
.hedge .shadow { stroke: #0003 }
.leaf .shade-0 { fill: #1e4f27 }
.leaf .shade-1 { fill: #275e2e }
.leaf .shade-2 { fill: #326e36 }

.soil { fill: #3d2b1e; stroke: #7d4a33; stroke-width: 5 }
.bricks { fill: none; stroke: #bd7853; stroke-width: 5; stroke-dasharray: 10 1.5 }
.rose { stroke: #ffffff55; stroke-width: 1.6; stroke-dasharray: 3 1.6 }
.rose .shade-0 { fill: #f2a9c0 }
.rose .shade-1 { fill: #d9709a }
.rose .shade-2 { fill: #f8dfe2 }

.stone { fill: #d8d2c0; stroke: #a59e8a; stroke-width: 1.5 }
.water { fill: #62aec4; stroke: #3e7f96; stroke-width: 2 }
.ripple { fill: none; stroke: #ffffff66; stroke-width: 1.5; stroke-dasharray: 26 7 12 5 }

.sign rect { fill: #2c5187 }

.sign text {
  fill: #fff;
  font: 700 19px var(--font-heading);
  text-anchor: middle;
  dominant-baseline: central;
}
