.gallery { width: min(56rem, 100vw - 1.5rem); max-width: none }

header { display: flex; align-items: center; gap: 0.5rem }
hgroup { flex: 1 }
h2 { font-size: 1.5rem }

ul { display: grid; grid-template-columns: repeat(auto-fill, minmax(min(11rem, 45%), 1fr)); gap: 1rem; padding: 0; outline: none; list-style: none }
li { display: grid; grid-template-columns: minmax(0, 1fr) auto auto; align-items: center; gap: 0.3rem 0; margin: 0 }

.picture { grid-column: 1 / -1; height: 11.5rem; padding: 0.3rem 0.5rem 0.9rem; border-radius: 12px; background: var(--backdrop) }
.picture :global(svg) { width: 100%; height: 100% }
.picture:hover { filter: brightness(1.04) }
.picture[aria-current="true"] { box-shadow: 0 0 0 2px var(--primary) }
.name { overflow: hidden; font-weight: 600; text-overflow: ellipsis; white-space: nowrap }
