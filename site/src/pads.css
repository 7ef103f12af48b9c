.pad {
  position: absolute;
  bottom: var(--pad-margin);
  display: grid;
  place-content: center;
  justify-items: center;
  gap: 0;
  width: 170px;
  height: var(--pad-height);
  border: 2px solid var(--ink);
  border-radius: 22px;
  background: var(--paper);
  box-shadow: 0 6px 0 #b89a68;
  color: var(--ink);
  font-weight: 700;
  touch-action: none;
  user-select: none;
  -webkit-user-select: none;
  -webkit-touch-callout: none;
}

.left { left: 20px }
.right { right: 20px }
.pad :global(svg) { width: 30px; height: 30px }
.left :global(svg) { scale: -1 1 }
.pad[aria-pressed="true"] { background: var(--butter); box-shadow: none; translate: 0 6px }

@media (pointer: coarse) {
  small { display: none }
}

@media (orientation: portrait), (max-width: 567px) {
  .pad { width: calc(50% - 18px) }
  .left { left: 12px }
  .right { right: 12px }
}

/* A low pad has to fit its keys' names too. */
@media (max-height: 479px), (max-width: 567px) {
  .pad { line-height: 1.05 }
}
