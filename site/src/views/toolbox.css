.toolbox { display: grid; grid-template-columns: repeat(7, minmax(0, 1fr)); gap: 0.3rem; }

.tool {
  position: relative;
  display: grid;
  grid-template-columns: minmax(0, 1fr);
  place-content: center;
  justify-items: center;
  gap: 0;
  min-height: 2.9rem;
  margin: 0;
  padding: 0.2rem 0.1rem;
  border: 2px solid transparent;
  border-radius: 12px;
  background: var(--raised-more);
}

.tool:hover { border-color: var(--dim); }
.tool:has(:checked) { border-color: var(--caution); background: #4a5a88; }
.tool:has(:focus-visible) { outline: 2px solid #fff; outline-offset: 1px; }

input { position: absolute; inset: 0; width: 100%; height: 100%; margin: 0; opacity: 0; cursor: pointer; }
.tool > :global(svg) { width: 100%; height: 2.3rem; pointer-events: none; }
.tool small { grid-column: auto; color: #fff; font-size: 0.72rem; line-height: 1.2; text-align: center; }
small::first-letter { text-transform: uppercase; }

.track { fill: none; stroke: var(--line); stroke-width: 7; stroke-linejoin: round; }
.track.wide { stroke-width: 26; }
.track.tread { stroke: #2f3642; stroke-width: 16; }

/* The line under the plan names the part that's in hand. */
@media (width < 1000px) {
  .of-part { display: none; }
}

@media (width < 800px) {
  .toolbox { gap: 0.15rem; }
  .tool { padding: 0; border-radius: 9px; }
  .tool:not(:has(.of-part)) > :global(svg) { height: 1.5rem; }
}
