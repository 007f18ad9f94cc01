.case { color: var(--muted-foreground); font-style: italic }
.answers { display: flex; flex-wrap: wrap; gap: 0.5rem }
.answers button { flex: 1 1 auto }
