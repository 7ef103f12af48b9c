.refueling { fill: #ffe27a; fill-opacity: 0.42 }

.stretch { stroke: var(--refuel); stroke-width: calc(9px * var(--scale)) }
.edge { stroke: #fff; stroke-width: calc(13px * var(--scale)) }
.arrow { fill: var(--refuel); stroke: #fff; stroke-width: 1.5 }

.plan-line {
  fill: none;
  stroke: var(--ink);
  stroke-width: calc(3.5px * var(--scale));
  stroke-dasharray: 0 calc(9px * var(--scale));
  stroke-linecap: round;
}

.has-leg .plan-line { stroke-opacity: 0.35 }

.leg-line, .leg-edge {
  fill: none;
  stroke: var(--ink);
  stroke-width: calc(5px * var(--scale));
  stroke-linecap: round;
  stroke-linejoin: round;
}

.leg-edge { stroke: var(--paper); stroke-width: calc(9px * var(--scale)) }

.pin circle { fill: var(--tone) }
.pin text { font: 800 19px var(--font-sans); fill: var(--ink); text-anchor: middle }

.minimap { position: absolute; border-radius: 8px }

.brick { fill: #a8503c }
.counter { fill: #2f6f73 }
.glass { fill: #5fb9d6 }
.laundry { fill: #a9c6e8 }
.you { fill: #fff; stroke: var(--ink); stroke-width: 16 }
