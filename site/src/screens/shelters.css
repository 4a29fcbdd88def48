/* On a phone the map scrolls sideways, since its labels would be too small to read. */
.map-frame { overflow-x: auto }
.map-frame > :global(svg) { min-width: 36rem }

.rosters { margin-block-start: 1.75rem; display: grid; grid-template-columns: repeat(auto-fit, minmax(9.5rem, 1fr)); gap: 1.25rem }
.roster { padding-block-start: 0.6rem; border-top: 2px solid var(--primary-text) }
.roster h2 { margin: 0; font-size: 1.1rem }
.roster p { margin: 0 0 0.4rem }
ul { margin: 0; padding: 0; list-style: none }
