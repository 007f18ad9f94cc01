.verdict { font-weight: 600 }
.scores { display: grid; gap: 0.9rem; padding: 0; list-style: none }
li { display: grid; grid-template-columns: auto minmax(0, 1fr); gap: 0.25rem 0.7rem; align-items: center; margin: 0 }
li > :global(.portrait) { grid-row: span 2 }

.label { display: flex; align-items: baseline; gap: 0.4rem; white-space: nowrap }
.name { overflow: hidden; text-overflow: ellipsis; font-weight: 600 }
.crown { flex: none; align-self: center; color: #c48f00; fill: var(--dare) }
.unsettled { color: var(--muted-foreground) }
.total { margin-inline-start: auto; font-weight: 800; font-variant-numeric: tabular-nums }

.track { display: flex; height: 0.7rem; overflow: hidden; border-radius: 1rem; background: var(--muted) }
.earned { background: var(--person) }
.hoped { background: repeating-linear-gradient(120deg, var(--person) 0 3px, transparent 3px 7px); opacity: 0.45 }

@media (prefers-reduced-motion: no-preference) {
  .track div { transition: width 0.5s ease-out }
}
