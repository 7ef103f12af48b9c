.stepper { flex-wrap: nowrap; align-items: start; gap: 4px }
.stepper p { flex: 1; margin: 0; line-height: 1.25 }
.leg-name { font-size: 0.9rem }
.leg-note { display: block; color: #6b5a5e }
.stepper button { flex: none; width: 42px; height: 42px; padding: 0 }
.stepper .whole { width: 50px; font-size: 0.75rem; line-height: 1.1; white-space: normal }

/* Where the whole panel scrolls, this stays at its top, so that it's always seen with the tower. */
@media (orientation: portrait), (max-height: 600px) {
  .stepper {
    position: sticky;
    top: 0;
    z-index: 2;
    order: -1;
    margin-inline: -8px;
    padding: 8px 8px 6px;
    border-bottom: 1px solid #d9c9b0;
    background: var(--paper);
  }
}
