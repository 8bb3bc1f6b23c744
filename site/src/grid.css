.chart { overflow-x: auto; padding: 4px; border-radius: var(--radius) }

.band { display: flex; min-width: fit-content }

.band-name {
  position: relative;
  display: grid;
  flex: none;
  place-items: center;
  width: 1.4rem;
  margin-block: 1px;
  border-radius: 6px;
  background: var(--muted);
  color: var(--muted-foreground);
  font-size: 0.68rem;
  font-weight: 600;
  letter-spacing: 0.06em;
  text-transform: uppercase;
  container-type: size;
}

.band-name span { position: absolute; rotate: -90deg }
@container (max-height: 3rem) {
  .band-name span { font-size: 0.58rem; letter-spacing: -0.02em; text-transform: none }
}

.band-body .band-name { background: var(--repeat-wash); color: var(--primary-text) }

.rounds { flex: 1; min-width: 0 }
.round { display: flex; align-items: center; height: var(--cell) }

/* An em is one cell here. The cell of padding is where the next stitch is typed. */
.cells { display: flex; flex: none; flex-direction: row-reverse; padding-left: 1.2em; font-size: var(--cell) }
.part { display: flex; flex: none; flex-direction: row-reverse; height: 1em }

.cell { position: relative; flex: none; width: 1em; height: 1em }
.cell::after { content: ""; position: absolute; inset: -0.5px; border: 1px solid var(--rule) }
.edge .cell { --paper: #ece5dc }

/* The repeat is outlined in red, in steps where it widens or narrows. */
.repeat .cell::before { content: ""; position: absolute; inset: -1px; z-index: 1; border: 0 solid var(--repeat) }
.repeat .first::before { border-right-width: 2px }
.repeat .last::before { border-left-width: 2px }
.repeat .top::before { border-top-width: 2px }
.repeat .bottom::before { border-bottom-width: 2px }

.round-number {
  flex: none;
  width: 2.1rem;
  padding-left: 0.55rem;
  font-size: min(0.78rem, var(--cell) * 0.9);
  line-height: 1;
  font-weight: 600;
  font-variant-numeric: tabular-nums;
}

/* A long note is cut short, and doesn't make the chart scroll. */
.note { flex: 1; font-size: 0.82rem; contain: inline-size }
.note:not(:empty) { min-width: 5.5rem }

.current { border-radius: 6px; background: color-mix(in srgb, var(--cursor) 11%, transparent) }
.chart[tabindex] .cells { cursor: cell; user-select: none }

.next {
  display: grid;
  flex: none;
  place-items: center;
  width: 1em;
  height: 1em;
  border: 1px dashed var(--muted-foreground);
  color: var(--muted-foreground);
}

.next span { font-size: 0.85rem; line-height: 1 }

/* The cursor stands in for the chart's focus ring, and is dotted while keys would go elsewhere. */
#cursor { z-index: 2; outline: 2px dotted var(--cursor) }
.chart:focus { outline: none }
.chart:focus #cursor { outline: 3px solid var(--cursor) }

/* Scrolling to the cursor leaves room for the editor's buttons, and for the round's note. */
#cursor { scroll-margin: var(--room-above) min(10rem, 50vw) var(--room-below) 2rem }

.marked { border-radius: 6px; background: #ffd94a55 }
.marked .cell { --paper: #ffe98f }

/* High contrast would give every line the color of text, which may be white on the cells' paper. */
@media (forced-colors: active) {
  .cells { --rule: #000; --cursor: #1f6fc4; forced-color-adjust: none }
  .next { border-color: CanvasText; color: CanvasText }
  #cursor { --rule: #fff; outline-width: 3px; box-shadow: 0 0 0 4px #fff }
}
