.glyph {
  display: block;
  flex: none;
  width: var(--cell);
  height: var(--cell);
  background: var(--paper);
  color: var(--ink);
  fill: none;
  stroke: currentColor;
  stroke-width: 1.7;
  stroke-linecap: round;
  stroke-linejoin: round;
  print-color-adjust: exact;
}

.glyph-purl { fill: currentColor }

/* The small mark keeps a pale yarn apart from a knit stitch, on a gray printout too. */
.glyph-contrast { background: var(--contrast-yarn); fill: #fff; stroke: #0006; stroke-width: 0.8 }
