.pad-form {
  display: grid;
  grid-template-columns: minmax(0, 1fr);
  gap: 0.8rem;
  padding: 0.6rem 1rem 1rem;
  border-radius: 0.6rem;
  background: var(--paper);
}

header { display: flex; align-items: center; justify-content: space-between }
header button { margin-inline-end: -0.5rem }
h2 { font-size: 1.3rem }

.pad-form :global(textarea) { min-height: 2.75rem; font-size: 1.15rem }
.pad-form > :global(button) { width: 100%; min-height: 2.75rem }

.picker { display: grid; gap: 0.4rem }
.picker :global(input) { width: 100% }
