.stepper { flex-wrap: nowrap; align-items: start; gap: 4px }
.stepper p { flex: 1; margin: 0; line-height: 1.25 }
.leg-name { font-size: 0.9rem }
.leg-note { display: block; color: #6b5a5e }
.stepper button { flex: none; width: 42px; height: 42px; padding: 0 }
.stepper .whole { width: 50px; font-size: 0.75rem; line-height: 1.1; white-space: normal }
