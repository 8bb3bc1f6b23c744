.sizing { container-type: inline-size; display: grid; grid-template-columns: minmax(0, 1fr); gap: 1.1rem; padding-top: 1rem }

.lineup { display: flex; justify-content: center; gap: 0.3rem; padding: 1rem 1rem 0.6rem; border-radius: 12px; background: var(--backdrop) }
figure { flex: 1; min-width: 0; max-width: 11rem; margin: 0 }
figure :global(svg) { max-height: 13rem }
figcaption { overflow: hidden; color: var(--foreground); font-size: 0.8rem; text-align: center; text-overflow: ellipsis }

.gauge { display: grid; grid-template-columns: repeat(auto-fit, minmax(12rem, 1fr)); align-items: start; gap: 0.8rem 1rem }

.sizing :global(td) input { width: 4.3rem; min-width: 0 }
.sizing :global(td) input.name { width: 6.4rem }
.sizing :global(:is(td, th)) { padding-inline: 0.45rem; background: none }
.outcome { font-variant-numeric: tabular-nums; line-height: 1.3 }
.outcome small { display: block; color: var(--muted-foreground) }

.badges { display: grid; justify-items: start; gap: 0.2rem }

.foot { display: flex; flex-wrap: wrap; align-items: center; gap: 0.5rem 1rem }

.caption { display: none; color: var(--muted-foreground); font-size: 0.75rem }

/* The table's own cards would leave these cells without labels. */
@container (max-width: 47rem) {
  .sizing :global(:is(table, tbody)) { display: block; min-width: 0 }
  .sizing :global(thead) { display: none }
  .sizing :global(tbody tr) { display: grid; grid-template-columns: 1.25fr 1fr 1fr; padding-block: 0.5rem; border-bottom: 1px solid var(--border) }
  .sizing :global(td) { display: block; width: auto !important; max-width: none; height: auto; padding-block: 0.25rem; border: 0; text-align: start; white-space: normal }
  .caption { display: block }
  .badge { white-space: normal }
}
