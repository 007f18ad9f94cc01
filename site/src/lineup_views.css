li { flex-wrap: nowrap; align-items: center }
li > div { min-width: 0; overflow-wrap: anywhere }
.earned { font-weight: 800; white-space: nowrap; font-variant-numeric: tabular-nums }

#deals h2 { display: flex; align-items: center; gap: 0.5rem }
.deal { display: grid; gap: 0.35rem; overflow-wrap: anywhere }
.deal small { color: var(--muted-foreground) }
.pips { display: flex; gap: 0.25rem }
.pips span { flex: 1; height: 0.45rem; border-radius: 1rem; background: color-mix(in oklab, var(--person) 22%, transparent) }
.pips .begun { background: var(--person) }
