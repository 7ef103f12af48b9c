.refueling { fill: #ffe27a; fill-opacity: 0.42 }

.stretch { stroke: var(--refuel); stroke-width: calc(9px * var(--scale)) }
.stretch :first-child { stroke: #fff; stroke-width: calc(13px * var(--scale)) }

.plan-line {
  fill: none;
  stroke: var(--ink);
  stroke-width: calc(3.5px * var(--scale));
  stroke-dasharray: 0 calc(9px * var(--scale));
  stroke-linecap: round;
}

.has-leg .plan-line { stroke-opacity: 0.35 }

.leg-line {
  fill: none;
  stroke: var(--ink);
  stroke-width: calc(5px * var(--scale));
  stroke-linecap: round;
  stroke-linejoin: round;
}

.pin circle { fill: var(--tone) }
.pin text { font: 800 19px var(--font-sans); fill: var(--ink); text-anchor: middle }

.minimap {
  position: absolute;
  top: 20px;
  right: 20px;
  width: 170px;
  max-height: calc(100% - 170px);
  border-radius: 8px;
}

.brick { fill: #a8503c }
.counter { fill: #2f6f73 }
.glass { fill: #5fb9d6 }
.laundry { fill: #a9c6e8 }
.you { fill: #fff; stroke: var(--ink); stroke-width: 16 }

@media (orientation: portrait) {
  .minimap { display: none }
}
