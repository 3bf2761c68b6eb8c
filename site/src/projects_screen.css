.projects { display: grid; gap: 1rem; grid-template-columns: repeat(auto-fill, minmax(min(20rem, 100%), 1fr)) }
.project { color: inherit; text-decoration: none; border-top: 6px solid var(--timber); overflow-wrap: anywhere }
.project:hover { border-color: var(--timber-edge) }
