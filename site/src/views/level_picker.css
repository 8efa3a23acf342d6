h3 { margin: 1rem 0 0.4rem; color: var(--faint); font-size: 0.8rem; letter-spacing: 0.1em; text-transform: uppercase; }

.tiles { display: grid; grid-template-columns: repeat(6, 1fr); gap: 0.5rem; }
.week { grid-template-columns: repeat(7, 1fr); }

@media (width < 800px) {
  .tiles { grid-template-columns: repeat(3, 1fr); }
}
