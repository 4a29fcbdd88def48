.review { border-color: color-mix(in srgb, var(--child) 45%, transparent); background: color-mix(in srgb, var(--child) 5%, var(--card)) }
h2 { display: flex; gap: 0.5rem; align-items: center; color: var(--child) }
