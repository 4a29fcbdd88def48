.banner {
  position: relative;
  isolation: isolate;
  display: flex;
  flex-wrap: wrap;
  gap: 1.5rem 2rem;
  align-items: end;
  justify-content: space-between;
  overflow: hidden;
  padding: clamp(1.25rem, 3vw, 2.25rem);
  border-radius: calc(var(--radius) * 1.6);
  color: #fdf8ea;
  background: linear-gradient(115deg, #0c3c3d, #146b66);
}

.welcome { --gap: 0.6rem }
.welcome .row { margin-block-start: 0.6rem }
.banner .eyebrow, dt { color: #b5e0d8 }
h1 { font-size: clamp(1.9rem, 4vw, 2.7rem); line-height: 1.1 }

.banner button { color: inherit; background: #ffffff21 }
.banner button:hover { background: #ffffff38 }
.banner button.primary { color: #29241b; background: #f6d98f }
.banner button.primary:hover { background: #fbe7b3 }
.banner button:focus-visible { outline-color: #fdf8ea }

.figures { display: flex; gap: 1.6rem; margin: 0 }
.figures div { display: flex; flex-direction: column-reverse }
dt { font-size: 0.82rem }
dd { margin: 0; font: 600 2.4rem / 1.1 var(--font-heading) }

.water { position: absolute; z-index: -1; inset: auto 0 0; width: 100%; height: 62%; fill: #062b2d; fill-opacity: 0.22 }

.panels { display: flex; flex-wrap: wrap; gap: 1.25rem; align-items: start }
.queue { flex: 3 1 26rem }
.exercises { flex: 2 1 18rem }

ol { display: grid; gap: 0.9rem; margin: 0; padding: 0; list-style: none }
ol li { display: flex; gap: 0.75rem; margin: 0 }
ol a { font-weight: 600 }
ol small { display: block; color: var(--muted-foreground) }

.mark {
  display: grid;
  flex: none;
  place-items: center;
  width: 1.75rem;
  height: 1.75rem;
  border-radius: 50%;
  color: var(--primary-text);
  background: var(--selected);
  font-size: 0.85rem;
  font-weight: 700;
}

.done .mark { color: var(--primary-foreground); background: var(--primary) }
.done a { color: var(--muted-foreground) }
