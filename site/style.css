@import "stet/look";

@palette { color: #146b66; gray: warm }

:root {
  --font-heading: "Iowan Old Style", "Palatino Linotype", Palatino, Charter, Georgia, "Liberation Serif", serif;
  --radius: 10px;
  --font-size: 15px;

  /* A verdict always has an icon and a word too, so nothing rests on telling these apart. */
  --agrees: light-dark(#1a7448, #62cf97);
  --close: light-dark(#8f5c00, #ecba55);
  --conflicts: light-dark(#b5321f, #ff917e);
  --child: light-dark(#6a41b0, #c2a6f5);
  --background: light-dark(#faf8f3, #161513);
}

/* What people type may have no space in it, as an email address has none. */
:is(main, dialog) :is(h1, h2, p, li, blockquote) { overflow-wrap: anywhere }

h1 { font-size: 2rem; letter-spacing: -0.01em }
h2 { font-family: var(--font-heading); font-size: 1.35rem }

.brand { font-family: var(--font-heading); font-size: 1.15rem; line-height: 1.15; white-space: normal }
@media (width < 30rem) { .brand { font-size: 0.95rem } }

.staff { align-items: end; flex-wrap: nowrap }
.role { flex: 1 0 8rem; min-width: 8rem }
.role.supervising select { border-color: var(--child); color: var(--child); font-weight: 600 }

.badge.child { color: var(--child); background: color-mix(in srgb, var(--child) 13%, transparent) }

.eyebrow { font: 600 0.78rem / 1.6 var(--font-sans); letter-spacing: 0.05em; text-transform: uppercase; color: var(--muted-foreground) }
hgroup .eyebrow { margin-block-end: 0.35rem }
.eyebrow .badge { margin-inline-start: 0.4rem; letter-spacing: 0; text-transform: none }

.field { display: grid; gap: 0.35rem }
.field-pair { display: grid; grid-template-columns: 1fr 1fr; gap: 0.9rem; align-items: start }
.beside-field { align-self: end; padding-block: 0.35rem }

.card.stack { --gap: 0.75rem }
.card > header { margin: 0 }
.card h2, .card p { margin-block: 0 }
.card div > h2 + p { margin-block-start: 0.15rem }
.list small { white-space: normal }
.list a { text-decoration: none }
.list a:hover { text-decoration: underline }

.cards { display: grid; grid-template-columns: repeat(auto-fill, minmax(min(24rem, 100%), 1fr)); gap: 1.25rem; align-items: start }
.spread { display: flex; flex-wrap: wrap; align-items: center; justify-content: space-between; gap: 0.5rem 1rem }

/* The newest entry comes first, and has the filled dot. */
.timeline { margin: 0; padding: 0; list-style: none }
.timeline li { position: relative; margin: 0; padding-block-end: 0.85rem; padding-inline-start: 1.4rem }
.timeline li:last-child { padding-block-end: 0 }
.timeline small { display: block; color: var(--muted-foreground) }
.timeline li::before, .timeline li:not(:last-child)::after { content: ""; position: absolute }
.timeline li::before { inset: 0.4rem auto auto 0; width: 0.65rem; height: 0.65rem; border: 2px solid var(--input); border-radius: 50% }
.timeline li:first-child::before { border-color: var(--primary-text); background: var(--primary-text) }
.timeline li:not(:last-child)::after { inset: 1.2rem auto -0.25rem 0.28rem; width: 1px; background: var(--input); opacity: 0.5 }

[data-stage] { --tone: var(--muted-foreground) }
[data-stage="to_review"] { --tone: light-dark(#1f5fae, #86b8f5) }
[data-stage="with_supervisor"] { --tone: var(--child) }
[data-stage="needs_consent"] { --tone: var(--close) }
[data-stage="slip_ready"] { --tone: var(--agrees) }
.badge.stage { color: var(--tone); background: color-mix(in srgb, var(--tone) 12%, transparent) }

dialog.two-part { width: min(52rem, 100vw - 1.5rem); max-width: none }
.parts { --gap: 0.85rem; margin-block-start: 0.5rem; display: grid; gap: 1.5rem 2.25rem; align-items: start }
@media (width >= 46rem) { .parts { grid-template-columns: 2fr 3fr } }

.decision { padding-block-start: 0.75rem; border-top: 1px solid var(--border) }

@media print {
  .toasts, .shell > header { display: none }

  /* A page with a slip on it goes to the inquirer. Each element around the slip hides its other
     children, so all else is hidden, whatever is added later. */
  :has(.slip) > :not(.slip, :has(.slip)) { display: none !important }
}
