.app { max-width: 84rem; margin-inline: auto; padding: 1rem 1.5rem 3rem }

header { display: flex; flex-wrap: wrap; align-items: center; gap: 0.5rem 1rem; margin-bottom: 0.9rem }
hgroup { flex: 1 }
h1 { margin: 0; font-size: 1.6rem; white-space: nowrap }
hgroup p { margin: 0; color: var(--muted-foreground) }
.actions { display: flex; align-items: center; gap: 0.3rem }

main { display: grid; grid-template-columns: minmax(0, 1fr) 24rem; align-items: start; gap: 1.25rem }

.sheet {
  --background: var(--card);
  padding: 0.5rem 1.1rem 1.1rem;
  border: 1px solid var(--border);
  border-radius: 16px;
  background: var(--card);
}

.steps { display: flex; flex-wrap: wrap; align-items: center; justify-content: space-between; gap: 0.3rem 1rem; border-bottom: 1px solid var(--border) }
.steps :global([role="tablist"]) { border: 0; box-shadow: none }
.sheet :global([role="tabpanel"]) { margin: 0; padding: 0 }

.empty { margin-top: 1rem }

/* A printout is just the open step, which is usually the pattern. */
@media print {
  header, .steps, main > :global(aside) { display: none }
  .app, .sheet { padding: 0; border: 0 }
  main { display: block }
}
