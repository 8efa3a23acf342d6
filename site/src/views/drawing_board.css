/* --plan-columns, --plan-rows and --plan-shape come from the Workshop's bench. */

/* The margin has the numbers of the columns and rows. In a low window, the plan still fits above the verdict. */
.drawing-board {
  --widest: calc((100dvh - 7.5rem) * var(--plan-shape));
  position: relative;
  max-width: var(--widest);
  margin: 4.5% 0 0.5rem max(4%, (100% - var(--widest)) / 2);
  box-shadow: 0 0.5rem 0 #928d83;
  user-select: none;
}

svg { display: block; width: 100%; overflow: visible; }

text { fill: var(--faint); font-size: 20px; font-weight: 700; text-anchor: middle; }
.slab { fill: var(--concrete); stroke: #c9c4b8; stroke-width: 2; }
.plates :global(rect), .plates :global(text) { scale: 0.86; }
.piece { filter: drop-shadow(0 0 1.5px #fff) drop-shadow(0 3px 2px #0007); }
.outline { fill: none; stroke: #2563eb; stroke-width: 8; stroke-dasharray: 16 14; stroke-linecap: round; }
.anchor { fill: #2563eb; stroke: #fff; stroke-width: 5; }

.squares { position: absolute; inset: 0; display: grid; grid-template: repeat(var(--plan-rows), 1fr) / repeat(var(--plan-columns), 1fr); }
.square { width: auto; min-width: 0; min-height: 0; border-radius: 6px; cursor: pointer; touch-action: manipulation; }
.square:focus-visible { outline: 3px solid #2563eb; outline-offset: -3px; box-shadow: 0 0 0 2px #fff; }

@media (hover: hover) {
  .square:hover { background: #fff4; }
}
