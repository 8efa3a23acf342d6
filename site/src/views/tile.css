.tile {
  display: grid;
  grid-template-rows: auto 1fr auto auto;
  align-items: center;
  justify-items: center;
  gap: 0.2rem;
  padding: 0.5rem 0.3rem;
  border: 2px solid transparent;
  border-radius: 12px;
  background: var(--raised);
  text-align: center;
  line-height: 1.2;
}

.tile:hover { border-color: var(--dim); }
.tile[aria-current] { border-color: var(--caution); }
small { color: var(--faint); }

.sketch { width: 100%; height: 3.8rem; }
.sketch path { fill: none; stroke: var(--line); stroke-width: 20; stroke-linejoin: round; }
.sketch .floor { stroke-width: 60; opacity: 0.55; }
