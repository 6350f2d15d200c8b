.court {
  display: block;
  align-self: start;
  width: 100%;
  border-radius: 10px;
  box-shadow: 0 10px 30px -12px #1c2a1488;
  user-select: none;
}

.aiming { cursor: crosshair; touch-action: none }
.dragging, .dragging :global(*) { cursor: grabbing }

.practice { scroll-margin-top: 1rem }
.practice :global(.boards) { fill: #4f7fc0 }
.practice :global(.board-edge) { fill: #2c5187 }

.last-stroke :global(.ripple) { display: none }
.faded { opacity: 0.4 }
.no-room { stroke: #c0160a; stroke-width: 4; stroke-linecap: round }
