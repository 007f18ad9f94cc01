.board { display: grid; grid-template-columns: minmax(0, 1fr); gap: 2rem; align-items: start }
.play, aside { display: grid; grid-template-columns: minmax(0, 1fr); gap: 2rem }
aside { gap: 1rem }
aside :global(.card) { gap: 1rem }

@media (min-width: 60rem) {
  .board { grid-template-columns: minmax(0, 1fr) 22rem }
}
