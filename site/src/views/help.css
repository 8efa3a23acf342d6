ol, ul { margin: 0; padding: 0; list-style: none; }
h3 { margin: 0.4rem 0 0.2rem; }
p { margin: 0; color: var(--faint); }

.steps { display: grid; grid-template-columns: repeat(auto-fit, minmax(14rem, 1fr)); gap: 0.7rem; margin-top: 0.8rem; }
.steps li { margin: 0; padding: 1rem; border-radius: 12px; background: var(--raised); }
.steps :global(svg) { display: block; width: 100%; height: 6.5rem; }

.reference { display: flex; align-items: start; gap: 2rem; margin-top: 1.2rem; }
.legend { flex: 3; display: grid; gap: 0.6rem; }
.legend li { display: flex; align-items: center; gap: 0.7rem; margin: 0; }
.legend span { flex: none; width: 1.8rem; height: 1.8rem; border: 2px solid var(--mark); border-radius: 6px; background: var(--plate); }
.keys { flex: 2; margin: 0; }
