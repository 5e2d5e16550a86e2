.stars { display: inline-flex; gap: 0.1em; color: #b9b09a }
.stars :global(svg) { display: block; width: 1em; height: 1em }
.won { color: #a87400 }
.won :global(svg) { fill: var(--marker) }
