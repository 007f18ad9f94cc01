.shares { display: flex; flex-wrap: wrap; gap: 1.25rem clamp(1.1rem, 4vw, 3rem) }
.shares > div { display: grid; gap: 0.4rem }
.shares dt { color: var(--foreground) }
.share { color: var(--muted-foreground); font-size: 0.8rem }
