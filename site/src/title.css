.title-card { position: absolute; overflow: auto; padding: 24px; gap: 14px }

header { display: flex; align-items: center; justify-content: center; gap: 8px }
header svg { flex: none; width: 116px; overflow: visible }

h1 {
  margin: 0;
  font: italic 800 3.6rem / 0.95 var(--font-heading);
  color: var(--tomato);
  white-space: nowrap;
  text-shadow: 3px 3px 0 var(--butter);
}

h1 small { display: block; font-size: 0.5em; color: var(--ink); text-shadow: none }
.primary { flex: 1; font-size: 1.2rem }

ul, ol { display: grid; padding: 0; list-style: none }
li { margin: 0 }

.keys { grid-template-columns: repeat(3, 1fr); gap: 14px; font-size: 0.9rem; line-height: 1.25; text-align: center }
.keys span { display: flex; justify-content: center; gap: 4px; margin-bottom: 6px }

.keys kbd {
  width: 34px;
  border: 2px solid var(--ink);
  border-bottom-width: 4px;
  border-radius: 7px;
  background: #fff;
  color: var(--ink);
  font: 700 1.1rem / 26px var(--font-sans);
}

.kitchens li + li { border-top: 1px dashed #d9c7a5 }
.kitchens button { display: flex; align-items: center; gap: 12px; width: 100%; padding: 6px 8px; border-radius: 6px }
.kitchens button:hover { background: #ffe9b8 }
.kitchens b { flex: 1; font: italic 700 1.15rem var(--font-heading); text-align: start }
.detail { color: #6b5a5e; font-variant-numeric: tabular-nums }
.stars { color: #b9770a; font-size: 1.2rem }
