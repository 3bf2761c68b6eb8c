fieldset { min-width: 0; padding: 0; border: 0 }

.pointer-area { position: relative }
.pointer-area:not(.chosen, :hover) :global(svg) { opacity: 0.5 }

/* This covers the timber, and leaves the tags above it free to be clicked. */
.target { position: absolute; inset: var(--tag-height) 0 -0.4rem; cursor: crosshair }

rect, circle { vector-effect: non-scaling-stroke }
.free { fill: var(--success-mark); fill-opacity: 0.3; stroke: var(--success-mark) }
.proposed { fill: var(--background); stroke: var(--foreground); stroke-width: 2 }
.proposed.failing { fill: var(--destructive); stroke: var(--destructive) }
