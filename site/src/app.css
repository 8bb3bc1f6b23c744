.app { max-width: 84rem; margin-inline: auto; padding: 1rem 1.5rem 3rem }

header { display: flex; flex-wrap: wrap; align-items: center; gap: 0.5rem 1rem; margin-bottom: 0.9rem }
hgroup { flex: 1 }
h1 { margin: 0; font-size: 1.6rem; white-space: nowrap }
hgroup p { margin: 0; color: var(--muted-foreground) }
.actions { display: flex; align-items: center; gap: 0.3rem }

main { display: grid; grid-template-columns: minmax(0, 1fr) 24rem; align-items: start; gap: 1.25rem }

.sheet {
  --background: var(--card);
  padding: 0.5rem 1.1rem 1.1rem;
  border: 1px solid var(--border);
  border-radius: 16px;
  background: var(--card);
}

.steps { display: flex; flex-wrap: wrap; align-items: center; justify-content: space-between; gap: 0.3rem 1rem; border-bottom: 1px solid var(--border) }
.steps :global([role="tablist"]) { border: 0; box-shadow: none }
.sheet :global([role="tabpanel"]) { margin: 0; padding: 0 }

.empty { margin-top: 1rem }
.unreadable { display: flex; flex-wrap: wrap; align-items: center; gap: 0.5rem 1rem; margin: 0 0 0.9rem }

@media screen and (max-width: 66rem) {
  main { grid-template-columns: minmax(0, 1fr) }
  main > :global(aside) { order: -1 }
}

@media screen and (max-width: 40rem) {
  .app { padding: 0.7rem 0.6rem 2rem }
  .sheet { margin-inline: -0.6rem; padding: 0.3rem 0.6rem 0.8rem; border-inline: 0 }
  h1 { font-size: 1.35rem }
  hgroup { flex-basis: 100% }
  .actions { flex: 1 }
  .actions :global(button:nth-child(2)) { margin-right: auto }
  .steps { padding-bottom: 0.4rem }
}

/* A printout is just the open step, which is usually the pattern. */
@media print {
  header, .unreadable, .steps, main > :global(aside) { display: none }
  .app, .sheet { padding: 0; border: 0 }
  main { display: block }
}
