.voice { display: grid; grid-template-columns: 1fr 1fr; gap: 0.5rem }
.consent { grid-column: 1 / -1 }
.voice button { width: 100% }

.aye, .no {
  min-height: 3.5rem;
  border: 1.5px solid currentColor;
  background: color-mix(in srgb, currentColor 10%, var(--paper));
  font-size: 1.1rem;
  font-weight: 600;
}

.aye { color: var(--green-ink) }
.no { color: var(--red-ink) }

.tally { margin-top: -0.4rem }
.tally input { font-size: 1.2rem }
