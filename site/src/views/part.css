.hanger { stroke: var(--line-shade); stroke-width: 4; stroke-linecap: round; }
.sparks { stroke: #fff6c9; stroke-width: 5; stroke-linecap: round; }
.part.torn { filter: drop-shadow(0 0 2px #fff) drop-shadow(0 0 7px var(--alarm)); }
