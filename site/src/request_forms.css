.plan { display: grid; align-items: start; gap: 2rem; grid-template-columns: minmax(0, 1fr) }
.pair { display: grid; gap: 0.75rem; grid-template-columns: repeat(2, minmax(0, 1fr)) }
.verdict { --gap: 0.5rem }

@media (min-width: 56rem) {
  .plan { grid-template-columns: 20rem minmax(0, 1fr) }
  .panel { position: sticky; top: 5rem }
}
