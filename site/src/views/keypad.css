.keypad {
  display: grid;
  gap: 0.75rem;
  padding: 0.85rem;
  border-radius: 1.1rem;
  outline: none;
  background: var(--baize);
  box-shadow: inset 0 1px 0 #ffffff22, var(--paper-shadow);
}

.display {
  display: grid;
  place-items: center;
  min-height: 3.1rem;
  padding: 0.25rem 0.75rem;
  border-radius: 0.6rem;
  background: #0000004d;
  color: var(--brass);
  font: italic 1.15rem/1.2 var(--font-serif);
  text-align: center;
}

.display.complaint { color: #ffc4b8; font: 0.875rem/1.25 var(--font-sans) }

.keys { display: grid; grid-template-columns: repeat(4, minmax(0, 1fr)); gap: 0.65rem 0.5rem; padding-bottom: 3px }

.key {
  --face: #f6f1e4;
  position: relative;
  display: flex;
  flex-direction: column;
  align-items: center;
  justify-content: center;
  gap: 0.3rem;
  min-height: 3.9rem;
  padding: 0.2rem 0;
  border-radius: 0.6rem;
  outline-color: var(--on-baize);
  background: var(--face);
  box-shadow: 0 3px 0 color-mix(in srgb, var(--face) 55%, black);
  color: #1c2620;
  font-size: 0.78rem;
  font-weight: 600;
  line-height: 1.1;
  text-align: center;
  touch-action: manipulation;
  transition: background 150ms, color 150ms;
}

.key :global(svg) { width: 1.5em; height: 1.5em }

/* The first row has the four keys that most of a meeting is made of. */
.key:nth-child(-n + 4) { --face: var(--brass); min-height: 5rem; font-size: 0.95rem }
#key-ruled, #key-resumed { --face: var(--brass) }
.undo { --face: #b9d2c5 }
.key:active { translate: 0 2px; box-shadow: none }

.key[aria-disabled="true"] {
  background: #ffffff0f;
  box-shadow: none;
  color: #8fa89d;
  font-weight: 400;
  opacity: 1;
  pointer-events: inherit;
}

@media (min-width: 52rem) {
  .key::after {
    content: attr(aria-keyshortcuts) / "";
    position: absolute;
    inset: 0.3rem 0.4rem auto auto;
    font-size: 0.65rem;
    opacity: 0.65;
    text-transform: uppercase;
  }
}

@media (max-width: 52rem) {
  .keypad { gap: 0.45rem; padding: 0.5rem; border-radius: 1rem 1rem 0 0 }
  .display { min-height: 2rem; font-size: 1rem }
  .keys { gap: 0.45rem 0.35rem }
  .key { gap: 0.15rem; min-height: 2.75rem; font-size: 0.7rem }
  .key:nth-child(-n + 4) { min-height: 3.3rem; font-size: 0.85rem }
}
