.session {
  display: grid;
  grid-template-columns: minmax(0, 1fr) 28rem;
  align-items: start;
  gap: 2rem;
}

.floor { display: grid; grid-template-columns: minmax(0, 1fr); gap: 1.5rem }
.controls { position: sticky; top: 1rem }

/* On a phone the keypad stays under the thumb, and the rest scrolls behind it. */
@media (max-width: 52rem) {
  .session { --question-size: 1.4rem; display: block; padding-bottom: 17rem }
  .controls { position: fixed; inset: auto 0 0; z-index: 1; max-height: 80dvh; overflow-y: auto }
}

@media (max-width: 52rem) and (max-height: 30rem) and (orientation: landscape) {
  .session { padding: 0 50vw 0 0 }
  .controls { left: 50vw; max-height: 100dvh }
}
