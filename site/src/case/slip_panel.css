.slip-panel { --gap: 0.6rem }
.primary { flex-basis: 100% }

/* The slip is paper, so it keeps its colors in dark mode. The mask tears its lower edge. */
.slip {
  --ink: #6b6253;
  display: grid;
  gap: 0.7rem;
  padding: 1.1rem 1.25rem 1.6rem;
  border-top: 5px solid var(--ink);
  color: #29241b;
  background: #f6ecd2;
  overflow-wrap: anywhere;
  mask: conic-gradient(from -45deg at bottom, #0000, #000 1deg 89deg, #0000 90deg) 50% / 14px 100%;
}

.slip.good-news { --ink: #146b66 }
.slip p { margin: 0 }

.letterhead {
  display: flex;
  justify-content: space-between;
  gap: 0.5rem;
  padding-block-end: 0.6rem;
  border-bottom: 1px dashed #b9ab88;
  color: var(--ink);
  font-size: 0.7rem;
  font-weight: 700;
  letter-spacing: 0.04em;
  text-transform: uppercase;
}

.headline { font: 600 1.45rem / 1.2 var(--font-heading) }
.good-news .headline { color: var(--ink) }
.small-print { color: #6b6253; font-size: 0.72rem }

/* Printers drop backgrounds and may have no color, so the border and the weight have to do. */
.earlier-address {
  padding: 0.6rem 0.75rem;
  border: 3px solid;
  color: #8a2010;
  background: #fffaf0;
  font-size: 1.05rem;
  font-weight: 700;
}

blockquote {
  margin: 0;
  padding-inline-start: 0.8rem;
  border-inline-start: 2px solid var(--ink);
  color: inherit;
  font: italic 1.1rem / 1.35 var(--font-heading);
}

@media screen and (prefers-reduced-motion: no-preference) {
  .slip { animation: feed 0.55s ease-out }
}

@keyframes feed {
  from { clip-path: inset(0 0 100% 0) }
  to { clip-path: inset(0) }
}

@media print {
  .slip { width: 11cm; border: 1px dashed; background: none; mask: none }
}
