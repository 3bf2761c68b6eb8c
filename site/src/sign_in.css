.emblem { width: 100% }
.emblem rect { fill: var(--timber); stroke: var(--timber-edge) }
.emblem circle { fill: var(--card); stroke: var(--trade); stroke-width: 2 }
