.project-bar { display: flex; flex-wrap: wrap; align-items: center; justify-content: space-between; gap: 0 2rem; margin-bottom: 1.75rem; border-bottom: 1px solid var(--border) }
.project-bar + :global(*) { margin-top: 0 }
.project-name { margin: 0; font-size: 1.1rem; font-weight: 650; color: var(--primary-text); overflow-wrap: anywhere }
nav { display: flex; gap: 1.5rem; overflow-x: auto }
a { display: flex; align-items: center; gap: 0.4rem; padding: 0.7rem 0; border-bottom: 2px solid transparent; color: var(--muted-foreground); font-weight: 500; text-decoration: none; white-space: nowrap }
a:hover, a[aria-current] { color: var(--foreground) }
a[aria-current] { border-color: var(--primary) }

@media (max-width: 40rem) { a :global(svg) { display: none } }
@media print { nav { display: none } }
