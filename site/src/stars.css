.stars { display: inline-flex; gap: 0.1em; color: #6a5a50 }
.stars span { display: flex }
.stars :global(svg) { width: 1em; height: 1em }
.earned { color: var(--gold) }
.earned :global(svg) { fill: currentColor }
