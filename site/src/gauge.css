svg { display: block; width: 100%; filter: drop-shadow(0 4px 8px #0007) }
.band { fill: none; stroke-width: 17 }
text { text-anchor: middle; fill: var(--ink) }
.reading { font: 800 30px var(--font-sans); font-variant-numeric: tabular-nums }
.temper { font: 800 13px var(--font-sans); letter-spacing: 1px; fill: var(--tomato) }
.temper.calm { fill: var(--basil) }
