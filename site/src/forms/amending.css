.words { display: flex; flex-wrap: wrap; gap: 0.2rem; font-size: 1.1rem }

.words button {
  min-width: 1.6rem;
  min-height: 2rem;
  padding: 0.15rem 0.35rem;
  border-radius: 0.3rem;
  background: var(--desk);
  box-shadow: 0 1px 0 var(--paper-edge);
  font: inherit;
  text-align: center;
}

.words button:hover { background: var(--paper-edge) }
.words button[aria-pressed="true"] { background: var(--blue-ink); color: var(--paper) }
.striking button[aria-pressed="true"] { background: var(--red-ink); text-decoration: line-through }

.segmented { display: flex; width: 100% }
.segmented button { flex: 1 }

.preview { padding-inline-start: 0.7rem; border-inline-start: 3px solid var(--paper-edge) }
.preview.wording { font-size: 1.1rem }
