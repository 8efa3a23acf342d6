dialog.share { width: 34rem; }
p { margin: 0.6rem 0; color: var(--faint); overflow-wrap: anywhere; }
bdi { color: #fff; font-weight: 700; }
textarea { width: 100%; font-family: ui-monospace, monospace; font-size: 0.85rem; word-break: break-all; resize: none; }
.copied { min-height: 1.5em; margin-bottom: 0; color: var(--caution); font-weight: 600; }
