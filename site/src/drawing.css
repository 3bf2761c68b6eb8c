svg { display: block; width: 100%; height: auto; overflow: visible }
rect, circle, line { vector-effect: non-scaling-stroke }
.timber { fill: var(--timber); stroke: var(--timber-edge) }
.end-zone { --trade: color-mix(in srgb, var(--timber-edge) 35%, var(--timber)); fill: var(--timber-edge); fill-opacity: 0.35 }
.joint { --trade: var(--joint); fill: var(--joint) }
.center-line { stroke: var(--foreground); stroke-dasharray: 6 2 1 2 }

/* A hole's color is its trade's, and it fills in as it goes from waiting to cut. */
.waiting { --fill: var(--background) }
.blocked { --trade: var(--destructive); --fill: var(--background) }
.approved { --fill: color-mix(in srgb, var(--trade) 18%, var(--background)) }
.unsettled { --fill: light-dark(#fcd34d, #7a5200) }
.cut { --fill: var(--trade) }

.hole { fill: var(--fill); stroke: var(--trade); stroke-width: 1.5 }
.hole:is(.waiting, .blocked) { stroke-dasharray: 3 2 }

.tags { display: flex; height: var(--tag-height) }
.tags > span { display: flex; align-items: start; min-width: max-content }
.tag { min-width: 1.1rem; height: 1.1rem; padding-inline: 0.2rem; border: 1px solid var(--trade); border-radius: 1rem; background: var(--fill); color: var(--trade); font-size: 0.7rem; font-weight: 650; line-height: 1rem; text-align: center; text-decoration: none; print-color-adjust: exact }
.tags .tag { translate: -50% }
.tag:is(.waiting, .blocked) { border-style: dashed }
.tag.cut { color: var(--background) }

.drawing-row { display: grid; grid-template-columns: clamp(4.5rem, 12%, 6rem) minmax(0, 1fr); align-items: center; gap: 0.5rem; padding: 0.3rem 0.5rem 0.3rem 0; break-inside: avoid }
.row-label { padding-top: var(--tag-height); font-weight: 600; line-height: 1.15; overflow-wrap: anywhere }

.ruler { position: relative; height: 1.5rem; margin-top: 0.5rem; border-top: 1px solid var(--input); color: var(--muted-foreground); font-size: 0.7rem }
.ruler span { position: absolute; translate: -50% }
.ruler span::before { content: ""; display: block; width: 0; height: 5px; margin-inline: auto; border-left: 1px solid var(--input) }

.legend { --trade: var(--muted-foreground); display: flex; flex-wrap: wrap; gap: 0.4rem 1.1rem; padding: 0; color: var(--muted-foreground); font-size: 0.8rem }
.legend li { display: flex; align-items: center; gap: 0.35rem; margin: 0 }
.swatch { width: 0.8rem; height: 0.8rem; border-radius: 2px; background: var(--trade); print-color-adjust: exact }
