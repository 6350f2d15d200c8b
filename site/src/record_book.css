.book { display: grid; align-items: start }

/* The figure is printed on the same paper in light and dark. */
figure {
  --plate: #fdf8e8;
  --print: #2b2a26;
  margin: 0;
  padding: clamp(0.3rem, 2vw, 1.5rem);
  border: 1px solid var(--rule);
  border-radius: 4px;
  background: var(--plate);
  box-shadow: 0 6px 18px -10px #0006;
}

@media (forced-colors: active) {
  figure { --plate: Canvas; --print: CanvasText }
}

figcaption { color: var(--print); text-align: center }
figcaption p { margin: 0.3rem 0; font: italic 1.1rem var(--font-heading) }

.notes { display: grid; gap: 0.6rem }
.notes h2 { margin: 0; font-size: 1.5rem }
.notes p { margin: 0 }
.uses { display: flex; flex-wrap: wrap; gap: 0.5rem }
.uses button { flex: auto }

.strokes { margin: 0; padding: 0; list-style: none }

.strokes > li {
  position: relative;
  margin: 0;
  padding: 0.5rem 0.3rem 0.55rem 2.3rem;
  border-top: 1px solid var(--rule);
  counter-increment: stroke;
}

.strokes > li:is(:hover, :focus) { background: var(--panel) }
.strokes p { margin-bottom: 0.25rem }

.strokes > li::before {
  content: counter(stroke);
  position: absolute;
  left: 0.3rem;
  width: 1.4rem;
  border-radius: 50%;
  background: var(--foreground);
  color: var(--paper);
  font: 700 0.85rem / 1.4rem var(--font-heading);
  text-align: center;
}
