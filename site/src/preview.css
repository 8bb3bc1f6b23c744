aside { position: sticky; top: 1rem; display: grid; gap: 0.8rem }

.stage {
  display: grid;
  grid-template: auto minmax(0, 1fr) / minmax(0, 1fr);
  place-items: center;
  height: 26rem;
  padding: 0.8rem 1.2rem 1.2rem;
  border-radius: 16px;
  background: var(--backdrop);
  text-align: center;
}

.name { width: 100%; border-color: transparent; background: none; box-shadow: none; font: 600 1.35rem var(--font-heading); text-align: center; text-overflow: ellipsis }
.name:hover, .name:focus { background: color-mix(in srgb, var(--card) 55%, transparent) }

.stage :global(svg) { height: 100%; transition: opacity 0.2s }
.unsound :global(svg) { opacity: 0.55 }

.sizes { display: grid; grid-template-columns: repeat(auto-fit, minmax(4rem, 1fr)); gap: 0.25rem }
.sizes button { display: block; overflow: hidden; padding-inline: 0.2rem; font-size: 0.8rem; text-overflow: ellipsis; white-space: nowrap }
.sizes button[aria-pressed="true"] { background: var(--primary); color: var(--primary-foreground) }

.figures { display: flex; justify-content: space-between; gap: 0.6rem; margin: 0; padding: 0.1rem 0.3rem 0.8rem; border-bottom: 1px solid var(--border) }
.figures div { display: grid; align-content: start; gap: 0 }
.figures dt, .figures dd { margin: 0; color: var(--muted-foreground); font-size: 0.78rem }
.figures dt + dd { color: var(--foreground); font: 600 1.45rem/1.25 var(--font-heading); font-variant-numeric: lining-nums }

.alert { margin: 0 }

.yarns { display: flex; align-items: center; justify-content: space-between; padding-inline: 0.3rem }
.yarns span { width: 3.4rem; color: var(--muted-foreground); font-size: 0.78rem }

.yarns button {
  width: 1.5rem;
  height: 1.5rem;
  min-height: 0;
  padding: 0;
  border: 1px solid #0003;
  border-radius: 50%;
  background: repeating-linear-gradient(125deg, #0000 0 3px, #00000017 3px 4px), var(--yarn);
}

.yarns button[aria-pressed="true"] { box-shadow: 0 0 0 2px var(--background), 0 0 0 3.5px var(--foreground) }

/* Above the work, the hat and its figures go side by side. */
@media (max-width: 66rem) {
  aside { position: static; grid-template-columns: minmax(0, 1fr) minmax(0, 1.3fr); align-items: center; gap: 0.6rem 1rem }
  .stage { grid-row: span 4; height: 17rem }
  .alert { grid-column: 1 / -1; order: 1 }
}

@media (max-width: 40rem) {
  aside { grid-template-columns: minmax(0, 1fr) auto; gap: 0.6rem }
  .stage { grid-area: 1 / 1; height: 14rem; padding: 0.3rem 0.5rem 0.9rem }
  .name { font-size: 1.1rem }
  .figures { grid-area: 1 / 2; flex-direction: column; padding-bottom: 0; border: 0 }
  .figures dt + dd { font-size: 1.15rem }
  .sizes, .yarns { grid-column: 1 / -1 }
}

@media (forced-colors: active) {
  .yarns button { border-color: ButtonText; forced-color-adjust: none }
}
