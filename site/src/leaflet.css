.bar { display: flex; flex-wrap: wrap; align-items: center; gap: 0.4rem; padding-block: 0.8rem }
.bar .segmented + .segmented { margin-right: auto }
.sending { display: flex; gap: 0.4rem }

.ticks { display: flex; flex-wrap: wrap; gap: 0.4rem 1.1rem; padding: 0 0.3rem 0.8rem }
.ticks label { margin: 0; overflow-wrap: anywhere }

.leaflet { --cell: 19px; display: flex; flex-wrap: wrap; gap: 1.5rem 2.2rem; padding: 0.4rem 0.3rem }
.written { flex: 3 1 20rem }
.charted { flex: 0 1 auto; min-width: 0 }

h2 { margin: 0; font-size: 1.9rem }
h3 { margin: 1rem 0 0.25rem; color: var(--primary-text); font-size: 1.1rem }
ul { margin: 0.4rem 0 0; padding: 0; list-style: none }
.summary { color: var(--muted-foreground) }
.line { margin: 0; line-height: 1.6; break-inside: avoid }
mark { padding: 0 0.15em; border-radius: 4px; background: light-dark(#ffe98f, #6b5514); color: var(--foreground); font-weight: 600 }

.key { display: grid; max-width: 17rem; gap: 0.4rem; margin: 0.9rem 0 0 4px; font-size: 0.82rem }
.key li { display: flex; align-items: start; gap: 0.6rem; margin: 0 }
.sample { flex: none; border: 1px solid var(--rule) }
.sample.repeat { width: calc(var(--cell) + 2px); aspect-ratio: 1; border: 2px solid var(--repeat) }

/* The key's box stays as red as the chart's. */
@media (forced-colors: active) {
  .sample.repeat { forced-color-adjust: none }
}

@media print {
  .bar, .ticks { display: none }
  mark { all: unset }

  /* A wide chart shrinks to the paper, since it can't scroll there. */
  .charted .printed { --cell: min(19px, 36rem / (var(--columns) + 2)) }
}
