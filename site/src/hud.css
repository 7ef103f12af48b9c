.instruments { position: absolute; display: grid; gap: 12px }

dl { margin: 0; padding: 8px 14px; display: grid; gap: 2px }
dl div { display: flex; justify-content: space-between; align-items: baseline; gap: 8px }
dd { margin: 0; font-size: 1.2rem; font-weight: 700; font-variant-numeric: tabular-nums }

.commands { display: grid; gap: 8px }
.commands span { flex: 1; text-align: start }

.advice {
  position: absolute;
  width: fit-content;
  margin: 0 auto;
  padding: 8px 18px;
  border-radius: 20px;
  background: #1b1424e6;
  color: var(--paper);
  font-size: 1.05rem;
  text-align: center;
}

.silent { opacity: 0 }
