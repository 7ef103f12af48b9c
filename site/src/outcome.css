.outcome {
  position: absolute;
  inset: 7% 12px auto;
  max-width: 500px;
  margin-inline: auto;
  text-align: center;
  animation: arrive 300ms 250ms backwards ease-out;
}

.low { top: auto; bottom: 4% }
.row { justify-content: center }

@keyframes arrive { from { opacity: 0; transform: scale(0.9) } }
