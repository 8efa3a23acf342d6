.floors { display: grid; grid-template-columns: repeat(6, minmax(0, 1fr)); gap: 0.5rem; outline: none; }
.floor { display: grid; grid-template: 1fr / minmax(0, 1fr); border-radius: 12px; background: var(--raised); }
.floor :global(strong) { overflow-wrap: anywhere; }
.buttons { display: flex; }
.buttons button { flex: 1; width: auto; min-width: 0; }
.none-yet { display: flex; flex-wrap: wrap; align-items: center; gap: 0.5rem 1rem; margin: 0; color: var(--faint); }

@media (width < 800px) {
  .floors { grid-template-columns: repeat(3, minmax(0, 1fr)); }
}
