.title-card {
  position: absolute;
  top: 50%;
  right: max(24px, 50vw - 600px);
  width: 440px;
  max-height: calc(100% - 24px);
  overflow: auto;
  padding: 24px;
  gap: 14px;
  translate: 0 -50%;
}

header { display: flex; align-items: center; justify-content: center; gap: 8px }
header svg { flex: none; width: 116px; overflow: visible }

h1 {
  margin: 0;
  font: italic 800 3.6rem / 0.95 var(--font-heading);
  color: var(--tomato);
  white-space: nowrap;
  text-shadow: 3px 3px 0 var(--butter);
}

h1 small { display: block; font-size: 0.5em; color: var(--ink); text-shadow: none }
.primary { flex: 1; font-size: 1.2rem }

ul, ol { display: grid; padding: 0; list-style: none }
li { margin: 0 }

.keys { grid-template-columns: repeat(3, 1fr); gap: 14px; font-size: 0.9rem; line-height: 1.25; text-align: center }
.keys span { display: flex; justify-content: center; gap: 4px; margin-bottom: 6px }

.keys kbd {
  width: 34px;
  border: 2px solid var(--ink);
  border-bottom-width: 4px;
  border-radius: 7px;
  background: #fff;
  color: var(--ink);
  font: 700 1.1rem / 26px var(--font-sans);
}

.kitchens li + li { border-top: 1px dashed #d9c7a5 }
.kitchens button { display: flex; align-items: center; gap: 12px; width: 100%; padding: 6px 8px; border-radius: 6px }
.kitchens button:hover { background: #ffe9b8 }
.kitchens b { flex: 1; font: italic 700 1.15rem var(--font-heading); text-align: start }
.detail { color: #6b5a5e; font-variant-numeric: tabular-nums }
.stars { color: #b9770a; font-size: 1.2rem }

@media (orientation: portrait) {
  .title-card { inset: auto 8px 8px; width: auto; max-height: 62%; padding: 14px; gap: 10px; translate: none }
}

@media (orientation: landscape) and (max-width: 567px) {
  .title-card { right: 8px; width: 70%; padding: 14px; gap: 10px }
}

@media (orientation: portrait), (max-width: 567px) {
  p { font-size: 0.9rem }
}

@media (orientation: portrait), (max-width: 567px), (max-height: 500px) {
  h1 { font-size: 2.3rem }
  header svg { width: 68px }
}
