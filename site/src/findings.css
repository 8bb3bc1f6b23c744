p { margin: 0 }

.verdict { display: flex; align-items: center; gap: 0.35rem; color: var(--good); font-weight: 600; white-space: nowrap }
.verdict.bad { color: var(--bad) }

.round-note { display: flex; align-items: center; gap: 0.6rem; white-space: nowrap }
.count { flex: none; width: 3.2rem; color: var(--muted-foreground); font-variant-numeric: tabular-nums; text-align: right }
.words { overflow: hidden; text-overflow: ellipsis }

.flagged { color: var(--bad) }
.flagged strong { flex: none; padding: 0.05rem 0.5rem; border-radius: 1rem; background: var(--bad); color: var(--card) }

.finding { display: grid; gap: 0.45rem; padding: 0.7rem 0.9rem; border-radius: var(--radius); background: var(--bad-wash) }
.finding ul { display: flex; flex-wrap: wrap; gap: 0.1rem 1.1rem; margin: 0; padding: 0; font-size: 0.84rem; list-style: none }
.finding b { color: var(--bad) }
.finding button { background: var(--card) }

@media (max-width: 40rem) {
  .words { display: none }
}
