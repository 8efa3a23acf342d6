.ring, .pin { pointer-events: none; --mark: #e5342a; }
.sound { --mark: #12a35d; }

.ring circle { fill: var(--mark); fill-opacity: 0.3; stroke: var(--mark); stroke-width: 6; }

.pin path { fill: none; stroke: #fff; stroke-width: 4.5; stroke-linecap: round; stroke-linejoin: round; }
.pin .drop { fill: var(--mark); stroke-width: 2; }

@media (prefers-reduced-motion: no-preference) {
  .ring.torn circle { animation: throb 600ms ease-in-out infinite alternate; }
}

@keyframes throb { to { scale: 1.25; fill-opacity: 0.6; } }
