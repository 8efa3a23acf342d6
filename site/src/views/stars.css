.stars { display: inline-flex; gap: 0.1em; color: var(--dim); }
.stars span { display: flex; }
.stars :global(svg) { width: 1em; height: 1em; }
.earned { color: var(--caution); }
.earned :global(svg) { fill: currentColor; }
