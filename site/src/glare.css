.beam stop { stop-color: #fffdf0; transition: stop-color 200ms }
.beam.angry stop { stop-color: #ffdd66 }

.glare line {
  stroke: #e0351f;
  stroke-linecap: round;
  stroke-dasharray: 4 20;
  animation: feed 280ms infinite linear;
}

.glare text {
  font: 800 22px var(--font-sans);
  text-anchor: middle;
  fill: #b52316;
  stroke: #fff7e6;
  stroke-width: 6;
  stroke-linejoin: round;
  paint-order: stroke;
}

@keyframes feed { to { stroke-dashoffset: -24 } }
