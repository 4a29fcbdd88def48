.facts { display: grid; grid-template-columns: repeat(auto-fit, minmax(7.5rem, 1fr)); gap: 0.9rem 1.5rem; margin: 0 }
.facts > div:last-child { grid-column: 1 / -1 }
dt { font-size: 0.8rem; color: var(--muted-foreground) }
dd { margin: 0; overflow-wrap: anywhere }
.gap { color: var(--muted-foreground); font-style: italic; font-weight: 400 }
