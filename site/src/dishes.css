.flame { animation: flicker 260ms infinite alternate ease-in-out }
.flame.inner { animation-duration: 190ms }
.smoke { fill: #4a4550; stroke: none; opacity: 0.5; animation: rise 1.8s infinite linear }
.wisp { fill: none; stroke: #fff; animation: rise 2.6s infinite linear }
.drip { animation: drip 900ms infinite ease-in }
.sigh { animation: sigh 1.3s infinite alternate ease-in-out }
.clatter { transform-origin: 0 -55px; animation: clatter 170ms infinite alternate }

@keyframes flicker { from { transform: skewX(-5deg) scaleY(0.9) } to { transform: skewX(5deg) scaleY(1.1) } }
@keyframes rise { to { transform: translate(6px, -42px); opacity: 0 } }
@keyframes drip { to { transform: translateY(10px) } }
@keyframes sigh { to { transform: scale(1.05, 0.92) } }
@keyframes clatter { from { transform: rotate(-9deg) } to { transform: translateY(-5px) rotate(9deg) } }
