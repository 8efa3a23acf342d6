path { fill: none; stroke-linejoin: round; stroke-linecap: round; }

.belt-side { stroke: var(--line-shade); stroke-width: 64; }
.belt-edge { stroke: var(--line); stroke-width: 64; }
.belt { stroke: #2f3642; stroke-width: 53; }
.pallet { fill: #485162; }
.chevron { stroke: var(--line); stroke-width: 4.5; }

.rail-shadow path { stroke: var(--line-shade); stroke-width: 3; stroke-dasharray: 1 9; opacity: 0.7; }
.rail-shadow circle { fill: var(--line); opacity: 0.5; }

/* The dark edge sets a rail apart from a belt that it runs over. */
.rail-edge { stroke: var(--ink); stroke-width: 9; }
.rail-side { stroke: var(--line-shade); stroke-width: 6; }
.rail { stroke: var(--line); stroke-width: 5.5; }
.pointer { fill: var(--line); stroke: var(--line-shade); stroke-width: 2; }
.trolley { fill: #2f3642; stroke: var(--line); stroke-width: 3; }

.arm-edge { stroke: var(--ink); stroke-width: 10; stroke-linecap: butt; }
.arm { stroke: var(--line); stroke-width: 5.5; }
.sign circle { fill: var(--line); stroke: var(--ink); stroke-width: 3; }
.sign text { fill: var(--ink); font-size: 20px; font-weight: 900; text-anchor: middle; }

/* A rail is thin, so it has a wider band that takes clicks. */
.grip { stroke: transparent; stroke-width: 30; }

.lit .belt { stroke: #465064; }
.lit .pallet { fill: #667189; }
.lit .chevron { stroke: #fff; }
.lit .pointer { fill: #fff; }
.lit .grip { stroke: var(--line); stroke-opacity: 0.22; }
