/* A thumb may still be tapping when a card appears, so no card goes where the pads are. Nor does it
   cover Retry or Pause, which are to the left of `--left`, or else above `--top`. */
.outcome {
  --left: 220px;
  --top: 7%;
  position: absolute;
  inset: var(--top) 12px var(--above-pads) max(var(--left), 50% - 250px);
  height: fit-content;
  max-width: 500px;
  max-height: calc(100% - var(--above-pads) - var(--top));
  margin: 0 auto auto 0;
  overflow: auto;
  text-align: center;
  animation: arrive 300ms 250ms backwards ease-out;
}

.low { margin-block: auto 0 }
.row { justify-content: center }

.awards { display: grid; grid-template-columns: repeat(3, 1fr); gap: 12px; padding: 0; list-style: none }
.awards li { margin: 0; line-height: 1.25 }
.star { display: block; font-size: 2.6rem; line-height: 1.1; color: #a8977c }
.won .star { color: #e89c12; animation: shine 400ms 500ms backwards cubic-bezier(0.3, 2, 0.5, 1) }
.won:nth-child(2) .star { animation-delay: 750ms }
.won:nth-child(3) .star { animation-delay: 1s }

@keyframes arrive { from { opacity: 0; transform: scale(0.9) } }
@keyframes shine { from { transform: scale(0) rotate(-70deg) } }

@media (orientation: landscape) and (min-width: 940px) {
  /* Here it fits between them. */
  .outcome { --above-pads: 4% }
}

@media (max-height: 540px) {
  .outcome { --left: 198px; --top: 6px; gap: 4px; padding: 8px; font-size: 0.9rem }
  .outcome h2 { font-size: 1.4rem }
  .row > :global(button) { flex: 1 1 80px; height: auto; padding: 4px 8px; line-height: 1.15; white-space: normal }
  .star { font-size: 1.6rem }
}

@media (orientation: landscape) and (max-width: 567px) {
  .outcome { --left: 140px }
}

@media (orientation: portrait) {
  .outcome { --left: 12px; --top: 108px }
}

@media (orientation: portrait) and (min-height: 541px) {
  .outcome { --top: 120px }
}
