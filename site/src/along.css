.along { --cell: 21px; display: flex; flex-wrap: wrap; gap: 1.5rem 2rem; padding-top: 0.8rem }
.along > :global(.chart) { min-width: 0 }
.guide { display: flex; flex: 1 1 20rem; flex-direction: column; gap: 0.5rem; min-width: 0 }

p { margin: 0 }
progress { width: 100%; margin-top: 0.6rem }
.tally { color: var(--muted-foreground); font-size: 0.85rem }

/* The height is fixed enough that the button stays under a thumb from round to round. */
.now { display: grid; align-content: center; gap: 0.6rem; min-height: 17rem }
.first { padding: 0.6rem 0.8rem; border-radius: var(--radius); background: var(--repeat-wash) }
h2 { margin: 0; font-size: 1.9rem }
h2 small { margin-left: 0.3rem; color: var(--primary-text); font: 600 0.95rem var(--font-sans) }
.words { font-size: 1.6rem; line-height: 1.35 }

.stepper { display: grid; grid-template-columns: 1fr 2fr; gap: 0.5rem }
.stepper button { height: 3.4rem; font-size: 1.05rem }
