.picks { display: flex; flex-wrap: wrap; gap: 0.35rem; margin-top: 0.4rem; font-family: var(--font-sans) }

textarea { font-size: 1.15rem }

@media print {
  .picks { display: none }
}
