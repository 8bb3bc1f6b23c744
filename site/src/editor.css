.editor { container-type: inline-size; display: grid; grid-template-columns: minmax(0, 1fr); gap: 0.5rem }

/* Scrolling to the cursor clears the buttons that stick, and shows what fits on its other side. */
.editor {
  --room-above: 13rem;
  --room-below: clamp(0.5rem, 100svh - 16rem, 11rem);
}

.controls {
  position: sticky;
  top: 0;
  z-index: 5;
  display: grid;
  gap: 0.6rem;
  padding-block: 0.6rem;
  border-bottom: 1px solid var(--border);
  background: var(--card);
}

.palette { display: grid; grid-template-columns: repeat(10, 1fr); gap: 0.3rem }
.stitch { justify-content: start; gap: 0.4rem; height: auto; padding: 0.3rem 0.35rem }
.sample { border: 1px solid var(--rule) }
.names { display: grid; justify-items: start; font-size: 0.74rem; line-height: 1.2; white-space: nowrap }
.names kbd { min-width: 1.1rem; padding: 0; font-size: 0.72rem; line-height: 1.2; text-align: center; background: var(--card) }

.tools { display: flex; flex-wrap: wrap; justify-content: space-between; gap: 0.4rem 0.9rem }
.group { display: flex; align-items: center; gap: 0.2rem }
.title { margin-right: 0.2rem; color: var(--muted-foreground); font-size: 0.76rem; white-space: nowrap }
.group:first-child .title { min-width: 3.7rem }

.offer { display: flex; flex-wrap: wrap; align-items: center; gap: 0.6rem; margin: 0 }
.hint { margin: 0; font-size: 0.82rem }

@container (max-width: 46rem) {
  .palette { grid-template-columns: repeat(5, 1fr) }
}

/* On a phone, the stitches are a keyboard along the bottom. */
@media (max-width: 40rem) {
  .editor { --cell: 24px; padding-top: 0.5rem }
  .editor { --room-above: clamp(0.5rem, 100svh - 14rem, 13rem); --room-below: 11rem }
  .controls { top: auto; bottom: 0; order: 1; grid-template-columns: minmax(0, 1fr); border-top: 1px solid var(--border); border-bottom: 0 }
  .hint { order: -1 }
  .palette { --cell: 22px; order: 1 }
  .stitch { gap: 0.25rem; padding-inline: 0.25rem }
  .names kbd { display: none }
  .tools { flex-wrap: nowrap; overflow-x: auto }
  .group { flex: none }
  .group:nth-child(3) { order: -1 }
}

/* With large text, a short window has no room for both the buttons and the cursor. */
@media (max-height: 16rem) {
  .editor { --room-above: 0.5rem; --room-below: 0.5rem }
  .controls { position: static }
}

@media print {
  .controls, .hint, .offer { display: none }
}
