.board {
  position: absolute;
  width: 100%;
  height: 100%;
  overflow: visible;
  user-select: none;
}

.handle { cursor: pointer; touch-action: manipulation; -webkit-tap-highlight-color: transparent; }
