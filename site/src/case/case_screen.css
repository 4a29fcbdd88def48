.case { display: grid; grid-template-columns: minmax(0, 1fr); gap: 1.75rem; align-items: start }
aside { --gap: 1.75rem }

@media screen and (width >= 70rem) {
  .case { grid-template-columns: minmax(0, 1fr) 19.5rem }
}

/* Whatever is printed here goes to the inquirer, so it's the slip and nothing else. */
@media print {
  header, .steps, aside > :global(.history) { display: none }
}
