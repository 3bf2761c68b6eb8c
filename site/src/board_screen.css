input[type=search] { flex: 0 1 15rem; width: auto; min-width: 0 }

.board { display: grid; align-items: start; gap: 1rem; grid-template-columns: repeat(auto-fit, minmax(min(18rem, 100%), 1fr)); outline: none }
.board > div { display: grid; gap: 1rem }

.lane { display: grid; gap: 0.6rem; padding: 0.6rem; border-radius: calc(var(--radius) + 0.4rem); background: var(--secondary) }
.lane :global(:is(h2, h3, p, .steps)) { margin: 0 }
.lane-top { display: flex; flex-wrap: wrap; align-items: center; justify-content: space-between; gap: 0.4rem }
.lane-top > :global(button:not(:hover)) { background: var(--card) }
.lane h2, .lane > p { padding: 0.2rem 0.4rem }
.lane h2 { font-size: 0.95rem }
.count { margin-inline-start: 0.2rem; color: var(--muted-foreground); font-weight: 400 }

.request { display: grid; gap: 0.5rem; padding: 0.8rem 0.9rem; overflow-wrap: anywhere }
.request > div { margin: 0 }
.request h3 { font-size: 0.95rem }
.request h3 a { color: inherit; text-decoration: none }
.request h3 a:hover { text-decoration: underline }
.trade { color: var(--trade); font-weight: 600 }
