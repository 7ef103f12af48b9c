.outcome {
  position: absolute;
  height: fit-content;
  margin: 0 auto auto 0;
  overflow: auto;
  text-align: center;
  animation: arrive 300ms 250ms backwards ease-out;
}

.low { margin-block: auto 0 }
.row { justify-content: center }

.awards { display: grid; grid-template-columns: repeat(3, 1fr); gap: 12px; padding: 0; list-style: none }
.awards li { margin: 0; line-height: 1.25 }
.star { display: block; font-size: 2.6rem; line-height: 1.1; color: #a8977c }
.won .star { color: #e89c12; animation: shine 400ms 500ms backwards cubic-bezier(0.3, 2, 0.5, 1) }
.won:nth-child(2) .star { animation-delay: 750ms }
.won:nth-child(3) .star { animation-delay: 1s }

@keyframes arrive { from { opacity: 0; transform: scale(0.9) } }
@keyframes shine { from { transform: scale(0) rotate(-70deg) } }
