.lobby {
  display: grid;
  grid-template-columns: minmax(0, 1fr) 25rem;
  align-items: start;
  gap: 2rem clamp(2rem, 5vw, 4rem);
  padding-block: 1rem;
}

.officers { display: grid; grid-template-columns: repeat(2, minmax(0, 1fr)); gap: 0.75rem }
.large { width: 100%; min-height: 3rem; font-size: 1.05rem }
.large:not(.primary) { background: var(--brass); color: #1c2620 }
.fine-print { font-size: 0.85rem; text-align: center }

@media (max-width: 52rem) {
  .lobby { grid-template-columns: minmax(0, 1fr) }
}
