.page { --gutter: max(0.75rem, 2.5vw, (100vw - 76rem) / 2) }

.masthead {
  display: flex;
  flex-wrap: wrap;
  align-items: center;
  justify-content: space-between;
  gap: 0 1.5rem;
  padding: 0 var(--gutter);
  border-bottom: 1px solid var(--paper-edge);
  background: var(--paper);
}

h1 {
  display: flex;
  align-items: center;
  gap: 0.5rem;
  padding-block: 0.7rem;
  color: var(--green-ink);
  font-size: 1.35rem;
}

.masthead :global([role="tablist"]) { align-self: stretch; border: 0; box-shadow: none }
.masthead :global([role="tab"]) { height: auto; min-height: 2.5rem }

/* The panel gets the focus when a whole screen goes, and a ring around the page would startle. */
main :global([role="tabpanel"]) { outline: none }

.practice {
  display: flex;
  align-items: center;
  justify-content: center;
  gap: 0.75rem;
  padding: 0.3rem var(--gutter);
  background: color-mix(in srgb, var(--brass) 25%, var(--paper));
  font-size: 0.875rem;
}

/* This stays in sight, in a part of the window that the keypad doesn't use. */
.unsaved {
  position: fixed;
  inset: auto auto 0.75rem var(--gutter);
  z-index: 2;
  max-width: calc(100vw - 30rem - 2 * var(--gutter));
  padding: 0.4rem 0.75rem;
  border-radius: 0.5rem;
  background: var(--red-ink);
  color: var(--paper);
  font-size: 0.875rem;
  font-weight: 600;
  line-height: 1.3;
}

@media (max-width: 52rem) {
  .unsaved { max-width: calc(50vw - 2 * var(--gutter)) }
}

@media (max-width: 52rem) and (height > 30rem), (max-width: 52rem) and (orientation: portrait) {
  .unsaved { position: sticky; inset: 0 auto auto; max-width: none; border-radius: 0 }
  .page:has(.unsaved) { --warning-height: 3.25rem }
}

@media screen {
  main { padding: clamp(0.75rem, 2vw, 1.5rem) var(--gutter) }
  .unsaved ~ main { padding-bottom: 6rem }
}

@media print {
  .masthead, .practice, .unsaved { display: none }
}
