.case { color: var(--muted-foreground); font-style: italic }
.answers { display: flex; flex-wrap: wrap; gap: 0.5rem }
.answers button { flex: 1 1 auto }

/* A challenge that's waiting for the viewer takes a whole row. */
.deciding { grid-column: 1 / -1; border-color: var(--dare); box-shadow: 0 0 0 1px var(--dare) }
