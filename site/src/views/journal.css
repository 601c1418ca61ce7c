header { display: flex; align-items: center; justify-content: space-between; min-height: 2rem }
ol { margin: 0; padding: 0; list-style: none }

li {
  display: grid;
  grid-template-columns: 4.75rem minmax(0, 1fr);
  align-items: baseline;
  margin: 0;
  padding-block: 0.4rem;
  border-top: 1px solid var(--paper-edge);
  overflow-wrap: anywhere;
}

span { font-size: 0.8rem; font-variant-numeric: tabular-nums }
.decision p { font-weight: 600 }
