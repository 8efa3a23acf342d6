.tile { fill: var(--concrete); stroke: #c9c4b8; stroke-width: 2; }
.concrete { fill: url(#tiles); }
.south-edge { fill: #928d83; }
.east-edge { fill: #6d6a65; }

.zones { pointer-events: none; }
.zone rect { fill: var(--plate); stroke: var(--mark); stroke-width: 3; }
.zone path { fill: none; stroke: var(--mark); stroke-width: 5; stroke-linecap: round; stroke-linejoin: round; }
.zone text { fill: #fff; font-size: 26px; font-weight: 900; text-anchor: middle; }
