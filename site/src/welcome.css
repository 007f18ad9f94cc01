.welcome {
  display: grid;
  gap: 2rem 4rem;
  align-content: center;
  max-width: 64rem;
  min-height: 100dvh;
  margin-inline: auto;
  padding: 2rem 1.25rem;
}

@media (min-width: 52rem) {
  .welcome { grid-template-columns: 1fr 24rem; align-items: center }
  .welcome > :global(.sign-in) { grid-area: 1 / 2 / 3 }
  hgroup { align-self: end }
  .welcome > .steps { align-self: start }
}

h1 { margin-block: 1rem 0.75rem; font-size: clamp(2.25rem, 6vw, 3.5rem); line-height: 1.05 }
h1 em { color: var(--primary-text) }
h1 + p { font-size: 1.15rem }

.logo {
  display: grid;
  place-items: center;
  width: 3.5rem;
  height: 3.5rem;
  border-radius: 1rem;
  background: var(--primary);
  color: var(--primary-foreground);
  rotate: -8deg;
}

.logo :global(svg) { width: 2rem; height: 2rem }

.steps { display: grid; gap: 1.1rem; padding: 0; list-style: none; counter-reset: step }
.steps li { position: relative; margin: 0; padding-inline-start: 2.75rem; color: var(--muted-foreground) }
.steps strong { display: block; color: var(--foreground) }

.steps li::before {
  content: counter(step);
  counter-increment: step;
  position: absolute;
  inset-inline-start: 0;
  display: grid;
  place-items: center;
  width: 2rem;
  height: 2rem;
  border-radius: 50%;
  background: color-mix(in oklab, var(--primary) 14%, transparent);
  color: var(--primary-text);
  font-weight: 800;
}
