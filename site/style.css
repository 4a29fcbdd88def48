@import "stet/look";

@palette { color: #146b66; gray: warm }

:root {
  --font-heading: "Iowan Old Style", "Palatino Linotype", Palatino, Charter, Georgia, "Liberation Serif", serif;
  --radius: 10px;
  --font-size: 15px;

  /* A verdict always has an icon and a word too, so nothing rests on telling these apart. */
  --agrees: light-dark(#1a7448, #62cf97);
  --close: light-dark(#8f5c00, #ecba55);
  --conflicts: light-dark(#b5321f, #ff917e);
  --child: light-dark(#6a41b0, #c2a6f5);
  --background: light-dark(#faf8f3, #161513);
}

h1 { font-size: 2rem; letter-spacing: -0.01em }
h2 { font-size: 1.3rem }

.brand { font-family: var(--font-heading); font-size: 1.15rem; line-height: 1.15; white-space: normal }

.staff { align-items: end; flex-wrap: nowrap }
.role { flex: 1 }
.role.supervising select { border-color: var(--child); color: var(--child); font-weight: 600 }

.badge.child { color: var(--child); background: color-mix(in srgb, var(--child) 13%, transparent) }

.eyebrow { font-size: 0.8rem; font-weight: 600; letter-spacing: 0.05em; text-transform: uppercase; color: var(--muted-foreground) }
.eyebrow .badge { margin-inline-start: 0.4rem; letter-spacing: 0; text-transform: none }

.field { display: grid; gap: 0.35rem }
.field-pair { display: grid; grid-template-columns: 1fr 1fr; gap: 0.9rem; align-items: start }
.beside-field { align-self: end; padding-block: 0.5rem }
