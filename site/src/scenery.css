.wall { --tile: #86b8b0; --trim: #5b948f }
.brasserie { --tile: #d3ab76; --trim: #b08451 }
.patisserie { --tile: #d7a3b0; --trim: #b67c90 }
.cellar { --tile: #9a9fba; --trim: #767b9c }
.hotel { --tile: #9db98a; --trim: #769667 }

.tile { fill: var(--tile) }
.faint { opacity: 0.6 }
.trim { fill: var(--trim) }
.pane { fill: color-mix(in srgb, var(--tile), #fff 40%) }
.rail { fill: none; stroke: var(--trim); stroke-width: 6; stroke-linecap: round }
.sign { font: italic 700 42px var(--font-heading); fill: var(--butter); text-anchor: middle }
