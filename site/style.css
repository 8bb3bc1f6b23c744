@import "stet/look";

@palette { color: #b23a55; gray: warm }

:root {
  --radius: 10px;
  --font-heading: "Iowan Old Style", "Palatino Linotype", Palatino, Georgia, serif;

  /* The chart is ink on paper in the dark too, so that yarn colors look as they will on paper. */
  --cell: 26px;
  --paper: #fffdf9;
  --ink: #33282a;
  --rule: #cfc4ba;
  --repeat: #d23c50;
  --cursor: light-dark(#1f6fc4, #4a9df5);
  --good: light-dark(#2c7048, #7fcf9f);
  --bad: light-dark(#a8430b, #ffae73);
  --bad-wash: light-dark(#fdeedd, #3a2819);
  --backdrop: radial-gradient(circle at 50% 40%, light-dark(#e6f0ea, #34423d), light-dark(#c5dacf, #222c28));
  --repeat-wash: light-dark(#f9e1e2, #47252c);
}

html, body { background: light-dark(#faf4ec, #191514) }

/* A name may have no spaces to wrap at. */
h2, p, li, .toasts { overflow-wrap: anywhere }

h1, h2, h3 { font-family: var(--font-heading); font-variant-numeric: lining-nums }

@media print {
  html, body { background: none }
}
