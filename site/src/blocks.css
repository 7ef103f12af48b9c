.cloth { stroke: #4f86c6; stroke-width: 1.5; animation: sway 2.2s infinite alternate ease-in-out }

@keyframes sway { from { transform: skewX(-1.5deg) } to { transform: skewX(1.5deg) } }
