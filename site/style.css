@import "stet/look";

@palette { color: #ffc93c; gray: cool }

:root {
  color-scheme: dark;
  --radius: 10px;
  --ink: #1a2130;
  --faint: #b1bcd1;
  --dim: #56627c;
  --panel: #171e2e;
  --raised: #232d44;
  --raised-more: #39466a;
  --concrete: #d9d5cb;
  --caution: #ffd23f;
  --alarm: #ff5247;
  --alarm-text: #ff8d85;
  --go: #35d68a;
}

dialog { background: var(--panel); }

/* A floor's name may be one long word. */
dialog.confirm { overflow-wrap: anywhere; }

/* Each loop has a color, on the floor and wherever else it's named. */
.line-0 { --line: #ff9a3d; --line-shade: #a8540f; }
.line-1 { --line: #35c9bd; --line-shade: #14756f; }
.line-2 { --line: #93a7ff; --line-shade: #46539f; }
.line-3 { --line: #c3de52; --line-shade: #687c17; }

/* The three kinds of square where a rail runs over a belt. */
.stretch { --plate: #ffe07a; --mark: #d6a419; }
.trap { --plate: #ffb4aa; --mark: #d8392e; }
.exit { --plate: #12824c; --mark: var(--go); }

/* On a narrow screen the desk is along the bottom, and a toast mustn't cover it. */
@media (width < 1150px) {
  .toasts { --toasts-inset: 3.6rem 0.5rem auto auto; }
}
