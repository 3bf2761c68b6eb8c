.run-table { display: grid; gap: 0.4rem; max-width: 32rem; grid-template-columns: minmax(0, 1fr) }
.run-table :global(.numeric) { white-space: nowrap }
