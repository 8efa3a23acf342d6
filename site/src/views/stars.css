.stars { display: inline-flex; gap: 0.1em; color: #56627c; }
.stars span { display: flex; }
.stars :global(svg) { width: 1em; height: 1em; }
.earned { color: var(--caution); }
.earned :global(svg) { fill: currentColor; }
