h3 { margin: 1rem 0 0.4rem; color: var(--faint); font-size: 0.8rem; letter-spacing: 0.1em; text-transform: uppercase; }

.tiles { display: grid; grid-template-columns: repeat(6, 1fr); gap: 0.5rem; }
.week { grid-template-columns: repeat(7, 1fr); }

.tile {
  display: grid;
  grid-template-rows: auto 1fr auto auto;
  align-items: center;
  justify-items: center;
  gap: 0.2rem;
  padding: 0.5rem 0.3rem;
  border: 2px solid transparent;
  border-radius: 12px;
  background: var(--raised);
  text-align: center;
  line-height: 1.2;
}

.tile:hover { border-color: #56627c; }
.tile[aria-current] { border-color: var(--caution); }
small { color: var(--faint); }

.sketch { width: 100%; height: 3.8rem; }
.sketch path { fill: none; stroke: var(--line); stroke-width: 20; stroke-linejoin: round; }
.sketch .floor { stroke-width: 60; opacity: 0.55; }

@media (width < 800px) {
  .tiles { grid-template-columns: repeat(3, 1fr); }
}
