.picks { display: flex; flex-wrap: wrap; gap: 0.35rem; margin-top: 0.4rem; font-family: var(--font-sans) }

textarea { font-size: 1.15rem }

.counts { display: grid; grid-template-columns: repeat(3, minmax(0, 1fr)); gap: 0.5rem }
.counts input { text-align: center }

@media print {
  .picks { display: none }
}
