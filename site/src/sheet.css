.camp-sheet { width: 54rem; max-width: calc(100vw - 1.5rem); background: var(--soot); color: var(--cream) }
header { display: flex; align-items: center; justify-content: space-between }
h2 { margin: 0; font: 500 1.6rem/1.2 var(--font-heading) }
