.panel { width: 58rem; max-width: calc(100vw - 1rem); }
.heading { display: flex; align-items: center; gap: 1rem; margin: 0; }
h2 { flex: none; margin: 0; font-size: 1.4rem; font-weight: 800; }
.detail { flex: 1; margin: 0; color: var(--caution); font-weight: 600; }
.contents { margin: 0; }
