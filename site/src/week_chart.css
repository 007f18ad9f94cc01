.chart { display: grid; grid-auto-flow: column; grid-auto-columns: minmax(0, 1fr); padding: 0; list-style: none }
li { display: grid; grid-template-columns: minmax(0, 1fr); justify-items: center; gap: 0.4rem; margin: 0 }
small { color: var(--muted-foreground); font-size: 0.75rem; white-space: nowrap }

.plot { display: flex; align-items: end; justify-content: center; width: 100%; height: 13rem; padding-top: 1.5rem; border-bottom: 1px solid var(--border) }
.pile { position: relative; display: flex; flex-direction: column-reverse; gap: 2px; width: min(3rem, 76%) }
.part { flex-basis: 0; min-height: 2px; border-radius: 4px; background: var(--person) }
.sum { position: absolute; bottom: 100%; left: 50%; translate: -50% -2px; font-size: 0.75rem; font-weight: 700 }

/* A phone has room for every third date. */
@media (max-width: 44rem) {
  li:not(:nth-child(3n + 2)) small { opacity: 0 }
  .sum { font-size: 0.65rem }
}
