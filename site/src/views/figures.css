/* The stroke closes the hairline gaps between neighboring faces. */
.facets polygon {
  fill: currentColor;
  stroke: currentColor;
  stroke-width: 0.5;
  stroke-linejoin: round;
}

.portrait { display: block; overflow: visible; }
.shadow { fill: #000; opacity: 0.16; }
