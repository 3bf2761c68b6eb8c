@media screen { .cuts { max-height: 70vh } }

@media print {
  button { display: none }

  /* The measures take just the room that they need, and leave the rest of the sheet to the names. */
  .cuts :global(th.numeric) { width: 4.5rem }
  .cuts :global(td.numeric) { white-space: nowrap }
}
