.sign { font: italic 700 38px var(--font-heading); fill: #f3cf82; text-anchor: middle }
.sign.small { font-size: 20px; font-weight: 400 }

.shocked .diner { transform: translateY(-6px) rotate(-9deg); transition: transform 150ms }
.delighted .diner { animation: applaud 260ms infinite alternate ease-out }

@keyframes applaud { to { transform: translateY(-9px) } }
