[data-verdict="agrees"] { --tone: var(--agrees); --line: solid }
[data-verdict="close"] { --tone: var(--close); --line: dashed }
[data-verdict="conflicts"] { --tone: var(--conflicts); --line: none }
[data-verdict="unknown"] { --tone: var(--muted-foreground); --line: dotted }

.ledger { container-type: inline-size }
ul { margin: 0; padding: 0; list-style: none }
li { margin: 0 }

.sides { display: grid; grid-template-columns: 1fr 1fr; gap: 1rem; padding-block-end: 0.75rem }
.sides p { display: grid; align-content: start; margin: 0; overflow-wrap: anywhere }
.sides p:last-child { text-align: end }
.sides strong { font: 600 1.35rem var(--font-heading) }
.sides strong :global(.badge) { font-family: var(--font-sans); font-size: 0.8rem; vertical-align: middle }

.pair {
  display: grid;
  grid-template-columns: 1fr 1.35fr 1fr;
  gap: 0.75rem;
  align-items: center;
  padding-block: 0.45rem;
  border-top: 1px solid var(--border);
}

.detail { display: grid; min-width: 0; line-height: 1.3 }
.detail:last-child { text-align: end }
.value { font-weight: 600 }
.value, .description { overflow-wrap: anywhere }
.description .value { font-weight: 400 }
small { font-size: 0.78rem; color: var(--muted-foreground) }

/* The thread runs behind its label. A conflict has no thread, as if it had been cut. */
.thread { display: grid; grid-template-columns: 1fr auto 1fr; align-items: center; text-align: center }
.thread::before, .thread::after { content: ""; grid-row: 1; border-top: 2px var(--line) var(--tone); opacity: 0.55 }
.thread::before { grid-column: 1 }
.thread::after { grid-column: 3 }
.thread small { grid-column: 1 / -1; line-height: 1.25; padding-block-start: 0.15rem }

.knot, .swapped, .family-tie {
  display: flex;
  gap: 0.35rem;
  align-items: center;
  justify-content: center;
  color: var(--tone);
  background: color-mix(in srgb, var(--tone) 11%, transparent);
  font-size: 0.85rem;
}

.knot { grid-area: 1 / 2; padding: 0.1rem 0.65rem; border-radius: 1rem; font-weight: 600; white-space: nowrap }
.swapped, .family-tie { max-width: none; margin-block: 0 0.6rem; padding: 0.45rem 0.75rem; border-radius: var(--radius) }
.swapped { --tone: var(--close) }
.family-tie { font-weight: 600 }

@container (width < 28rem) {
  .pair { grid-template-columns: 1fr 7.25rem 1fr; gap: 0.4rem }
  .knot { padding-inline: 0.45rem; font-size: 0.78rem }
}
