.stakes {
  display: grid;
  gap: 0.4rem;
  padding: 0.9rem 1rem;
  border-radius: var(--radius);
  background: var(--dare-wash);
  list-style: none;
}

.stakes li { margin: 0 }
