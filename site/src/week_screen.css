.banner {
  display: grid;
  gap: 0.3rem;
  padding: clamp(1.1rem, 3vw, 1.75rem);
  border-radius: 1.4rem;
  background:
    radial-gradient(circle at 96% 130%, rgb(255 255 255 / 0.12) 0 9rem, transparent 9.05rem),
    radial-gradient(circle at 84% -40%, rgb(0 0 0 / 0.1) 0 7rem, transparent 7.05rem),
    var(--person);
  color: white;
  overflow-wrap: anywhere;
}

.banner > * { margin: 0 }
.dates { font-size: 0.85rem; font-weight: 600 }
.summary { font-size: 1.05rem }

.board, .play, aside { display: grid; grid-template-columns: minmax(0, 1fr); gap: 1.75rem; align-content: start }
.board { margin-top: 1.75rem }
.play:empty { display: none }
aside, aside :global(.card) { gap: 1rem }

/* On a wide screen, the standings sit beside both the cards and the list of chores. */
@media (min-width: 60rem) {
  .board { grid-template-columns: minmax(0, 1fr) 22rem; grid-template-rows: auto 1fr }
  aside { grid-area: 1 / 2 / 3 }
}
