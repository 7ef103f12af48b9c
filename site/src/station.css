.mat-bed { fill: #6cc48a }
.ruined .mat-bed { fill: #fff }
.mat { stroke: var(--tomato); stroke-width: 7; stroke-dasharray: 11.7 }

.station:not(.ruined) .dish { animation: pop 500ms cubic-bezier(0.3, 2.2, 0.5, 1) }
.sparkle { fill: #fffbe0; stroke: #d99a1e; animation: twinkle 700ms infinite alternate ease-in-out }

.burst {
  fill: none;
  stroke: #fffbe0;
  stroke-width: 22;
  stroke-dasharray: 6 26;
  opacity: 0;
  transform-origin: 0 -30px;
  animation: burst 600ms ease-out;
}

@keyframes pop { from { transform: scale(0.4) } }
@keyframes twinkle { from { transform: scale(0.3) } }
@keyframes burst { from { transform: scale(0.2); opacity: 1 } 60% { opacity: 1 } }
