.duel {
  display: grid;
  grid-template-columns: minmax(0, 1fr) auto minmax(0, 1fr);
  align-items: center;
  gap: 0.5rem;
  padding: 0.75rem;
  border-radius: var(--radius);
  background: var(--dare-wash);
}

.side { display: grid; justify-items: center; gap: 0.4rem }
.versus { color: var(--muted-foreground); font-weight: 800; font-style: italic }

.choices { display: grid; grid-template-columns: repeat(auto-fit, minmax(min(15rem, 100%), 1fr)); gap: 0.5rem }

.choices button {
  display: grid;
  justify-content: start;
  align-content: start;
  gap: 0.1rem;
  height: auto;
  padding: 0.6rem 0.85rem;
  text-align: start;
  white-space: normal;
}

.choices small { color: var(--muted-foreground); font-weight: 400 }
