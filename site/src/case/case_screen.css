.case { display: grid; grid-template-columns: minmax(0, 1fr); gap: 1.75rem; align-items: start }
aside { gap: 1.75rem }
aside > :global(.history) { --gap: 0.6rem }

.hint { display: flex; gap: 0.6rem; align-items: center; max-width: none; padding: 0.55rem 0.9rem; border-radius: var(--radius); background: var(--selected) }
.hint :global(svg) { flex: none; color: var(--primary-text) }

.family-refusal { max-width: none }

@media screen and (width >= 70rem) {
  .case { grid-template-columns: minmax(0, 1fr) 19.5rem }
}
