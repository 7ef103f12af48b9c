@import "stet/look";
@import "./layouts.css";

@palette { color: #c8362b; gray: warm }

:root {
  color-scheme: light;
  --ink: #33202a;
  --paper: #fff7e6;
  --tomato: #c8362b;
  --basil: #26734d;
  --butter: #ffc94d;
  --refuel: #0b6bff;
  --night: #1b1b3a;
  --font-size: 1rem;
  --font-heading: "Iowan Old Style", "Palatino Linotype", Palatino, Georgia, serif;
}

body { margin: 0; background: var(--night) }

main {
  position: fixed;
  inset: 0;
  overflow: clip;
  color: var(--ink);
  background: linear-gradient(#15162f, #35285a 70%, #6a3b63);
  outline: none;
  touch-action: manipulation;
}

/* Otherwise a tap beside another finger could be taken for the start of a pinch. */
.flying button, .watching button { touch-action: none }

.stage { position: absolute; transition: inset 400ms }
.stage > svg { display: block; width: 100%; height: 100%; overflow: visible }

/* Everything that he can touch has this outline, and the decorations don't. */
.inked { stroke: var(--ink); stroke-width: 2.5; stroke-linejoin: round; stroke-linecap: round }

.paper {
  display: grid;
  gap: 12px;
  padding: 20px;
  border: 2px solid var(--ink);
  border-radius: 14px;
  background: var(--paper);
  box-shadow: 0 6px 20px #0007;
}

.paper > * { margin: 0 }
h2 { font: italic 700 1.9rem / 1.1 var(--font-heading); color: var(--tomato) }
.row > button { border: 2px solid var(--ink); font-weight: 600; min-height: 42px }
.row > button:not(.primary) { background: var(--paper); color: var(--ink) }
.row > button:not(.primary):hover { background: #ffe9b8 }

/* The color of a dish's number, on its ticket and on the maps. */
.slip { --tone: #ffe27a }
.blunder { --tone: #ffab57 }
.disaster { --tone: #ff7566 }
.done { --tone: #8fdca9 }

@media (prefers-reduced-motion: reduce) {
  *, ::before, ::after { animation: none !important; transition: none !important }
}
