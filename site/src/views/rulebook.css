.rulebook { --gap: 1.1rem; max-width: 56rem; margin-inline: auto }
h2 { margin-bottom: -0.75rem }

.presets { display: grid; grid-template-columns: repeat(auto-fit, minmax(13rem, 1fr)); gap: 0.75rem }

.presets button {
  display: grid;
  align-content: start;
  justify-content: start;
  gap: 0.15rem;
  width: 100%;
  padding: 0.75rem 1rem;
  border: 1px solid var(--paper-edge);
  border-radius: 0.6rem;
  text-align: start;
  white-space: normal;
}

.presets button[aria-pressed="true"] {
  border-color: var(--green-ink);
  background: color-mix(in srgb, var(--green-ink) 8%, transparent);
  box-shadow: inset 0 0 0 1px var(--green-ink);
}

.quorum input { width: 6rem }
