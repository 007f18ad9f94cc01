.case { color: var(--muted-foreground); font-style: italic }
.answers { display: flex; flex-wrap: wrap; gap: 0.5rem }
.answers button { flex: 1 1 auto }
.tally { display: grid; gap: 0.25rem; margin: 0; padding: 0; font-size: 0.875rem; list-style: none }
.tally li { display: flex; align-items: center; gap: 0.4rem; margin: 0 }
.tally :global(svg) { flex: none }

/* A challenge that's waiting for the viewer takes a whole row. */
.deciding { grid-column: 1 / -1; border-color: var(--dare); box-shadow: 0 0 0 1px var(--dare) }
