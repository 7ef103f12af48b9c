.pad {
  position: absolute;
  display: grid;
  place-content: center;
  justify-items: center;
  gap: 0;
  border: 2px solid var(--ink);
  border-radius: 22px;
  background: var(--paper);
  box-shadow: 0 6px 0 #b89a68;
  color: var(--ink);
  font-weight: 700;
  touch-action: none;
  user-select: none;
  -webkit-user-select: none;
  -webkit-touch-callout: none;
}

.pad :global(svg) { width: 30px; height: 30px }
.left :global(svg) { scale: -1 1 }
.pad[aria-pressed="true"] { background: var(--butter); box-shadow: none; translate: 0 6px }

@media (pointer: coarse) {
  small { display: none }
}
