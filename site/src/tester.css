.tester button { flex: 1 }
.verdict { margin: 0; font-weight: 600; line-height: 1.25; color: var(--tomato) }
.verdict:not(:empty) { margin-top: 8px }
.passed { color: var(--basil) }
