.board {
  position: absolute;
  width: 100%;
  height: 100%;
  overflow: visible;
  user-select: none;
}

.hanger { stroke: var(--ink); stroke-width: 4; stroke-linecap: round; }
