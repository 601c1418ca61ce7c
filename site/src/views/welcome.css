.welcome { --question-size: clamp(1.4rem, 3vw, 1.8rem); display: grid; gap: 1rem }
h2 { font-size: clamp(2rem, 3.8vw, 3rem); font-weight: 400; line-height: 1.1 }
.lead { max-width: 38rem; margin-bottom: 0.75rem; color: var(--muted-foreground); font-size: 1.1rem }
.row { outline: none }
button { border: 1px solid var(--muted-foreground); background: var(--paper) }
