.instruments { position: absolute; top: 20px; left: 20px; width: 190px; display: grid; gap: 12px }

dl { margin: 0; padding: 8px 14px; display: grid; gap: 2px }
dl div { display: flex; justify-content: space-between; align-items: baseline; gap: 8px }
dd { margin: 0; font-size: 1.2rem; font-weight: 700; font-variant-numeric: tabular-nums }

.commands { display: grid; gap: 8px }
.commands span { flex: 1; text-align: start }

.advice {
  position: absolute;
  inset: auto 210px 14px;
  width: fit-content;
  margin: 0 auto;
  padding: 8px 18px;
  border-radius: 20px;
  background: #1b1424e6;
  color: var(--paper);
  font-size: 1.05rem;
  text-align: center;
}

.silent { opacity: 0 }

@media (orientation: portrait), (max-height: 620px) {
  dl.paper { padding: 4px 10px; gap: 0 }
  dl div { padding: 0; border: 0 }
  dd { font-size: 1rem }
  .commands span, kbd { display: none }
  .advice { font-size: 0.9rem; padding: 6px 14px }
}

@media (max-height: 620px) {
  .instruments { top: 8px; width: 170px; grid-template-columns: 110px 1fr; gap: 6px }
  dl { order: 1; grid-column: span 2 }
}

/* There's no room below the ground floor, and it would hide him there. */
@media (max-height: 400px) {
  .advice { top: 8px; bottom: auto }
}

/* A demonstration's advice takes two lines, so it needs a taller screen to fit there. */
@media (orientation: landscape) and (max-height: 540px) {
  .inviting { top: 8px; bottom: auto }
}

@media (orientation: portrait) {
  .instruments { inset: 8px 8px auto; width: auto; grid-template-columns: 104px 1fr auto; align-items: start; gap: 8px }
  dl { order: 0; grid-column: auto; max-width: 200px }
  .advice { inset: auto 12px var(--above-pads) }
}

@media (orientation: landscape) and (max-width: 567px) {
  .instruments { left: 8px; width: 124px; grid-template-columns: 1fr }
  .instruments > :global(.gauge) { width: 96px; justify-self: center }
  dl { order: 0; grid-column: auto }
  .commands { grid-template-columns: 1fr 1fr }
  .advice { inset: 8px 8px auto 140px; font-size: 0.8rem }
}
