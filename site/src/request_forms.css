.plan { display: grid; align-items: start; gap: 2rem; grid-template-columns: minmax(0, 1fr) }
.pair { display: grid; gap: 0.75rem; grid-template-columns: repeat(2, minmax(0, 1fr)) }

/* On a phone the beams come first, so that the verdict and the button follow what they depend on. */
.panel, .holes { order: 1 }

@media (min-width: 56rem) {
  .plan { grid-template-columns: 20rem minmax(0, 1fr); grid-template-rows: auto 1fr }
  .panel { order: 0; grid-row: span 2; position: sticky; top: 5rem; max-height: calc(100dvh - 6rem); overflow-y: auto }
}
