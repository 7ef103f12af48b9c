.jet {
  fill: #fff;
  stroke: #9db8c6;
  stroke-width: 1.5;
  transform-origin: 26px 0;
  animation: gush 90ms infinite alternate;
}

.crash-warning { fill: none; stroke: #e0200f; stroke-width: 6; stroke-linecap: round }
.steam-left { fill: #ffab57 }
.steam-left.calm { fill: #6fdc9a }
.pose { transform-origin: 0 36px; transition: transform 120ms }
.flat { transform: scale(1.45, 0.5) }
.cheering { animation: cheer 320ms infinite alternate ease-out }
.dangling { transform-origin: 0 26px; animation: kick 220ms infinite alternate ease-in-out }
.fuming { animation: tremble 70ms infinite alternate }
.fuming .hat { animation: rattle 130ms infinite alternate ease-out }

@keyframes gush { to { transform: scale(1.15, 0.85) } }
@keyframes cheer { to { transform: translateY(-12px) } }
@keyframes kick { from { transform: rotate(-12deg) } to { transform: rotate(12deg) } }
@keyframes tremble { from { transform: translateX(-0.6px) } to { transform: translateX(0.6px) } }
@keyframes rattle { to { transform: translateY(-4px) rotate(2deg) } }
