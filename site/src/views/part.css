.hanger { stroke: var(--line-shade); stroke-width: 4; stroke-linecap: round; }
.sparks { stroke: #fff6c9; stroke-width: 5; stroke-linecap: round; }
