.counts { display: grid; grid-template-columns: repeat(3, minmax(0, 1fr)); gap: 0.5rem }
.counts :global(input) { text-align: center }
