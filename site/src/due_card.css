form { gap: 0.5rem }
input { width: 100% }
.figure-row { display: grid; grid-template-columns: 1fr auto; gap: 0.5rem; align-items: start }
