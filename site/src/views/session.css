.session {
  display: grid;
  grid-template-columns: minmax(0, 1fr) 28rem;
  grid-template-rows: auto 1fr;
  align-items: start;
  gap: 1rem 2rem;
}

.floor {
  position: sticky;
  top: 1rem;
  display: grid;
  grid-row: span 2;
  grid-template-columns: minmax(0, 1fr);
  gap: 1.5rem;
}

/* On a phone the keypad stays under the thumb, and the rest scrolls behind it. */
@media (max-width: 52rem) {
  .session { --question-size: 1.4rem; grid-template: none / minmax(0, 1fr); padding-bottom: 17rem }
  .floor { position: static; grid-row: auto }
  .controls { position: fixed; inset: auto 0 0; z-index: 1; max-height: 80dvh; overflow-y: auto }
}

@media (max-width: 52rem) and (max-height: 30rem) and (orientation: landscape) {
  .session { padding: 0 50vw 0 0 }
  .controls { left: 50vw; max-height: 100dvh }
}
