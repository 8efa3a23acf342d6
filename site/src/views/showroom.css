.showroom { display: grid; grid-template-columns: 2fr 3fr; align-items: center; gap: 1.5rem; margin-top: 0.8rem; }

.exhibit { display: grid; justify-items: center; gap: 0.4rem; text-align: center; }
.turntable { width: min(100%, 19rem); padding-bottom: 1.5rem; background: radial-gradient(ellipse 50% 37% at 50% 63%, var(--concrete) 96%, #0000 98%); }
h3 { margin: 0; font-size: 1.3rem; }
h3::first-letter { text-transform: uppercase; }
blockquote { min-height: 3em; margin: 0; padding: 0; border: 0; color: var(--caution); font-size: 1.05rem; font-style: italic; }
p { margin: 0; color: var(--faint); }

.bays { display: grid; grid-template-columns: repeat(5, minmax(0, 1fr)); gap: 0.4rem; }
.bay { display: block; padding: 0.4rem 0.2rem 0.6rem; border: 2px solid transparent; border-radius: 12px; background: var(--raised-more); }
.bay[aria-pressed="true"] { border-color: var(--caution); }
.bay:disabled { background: var(--raised); opacity: 1; }
.bay:disabled :global(svg) { filter: brightness(0); opacity: 0.35; }

@media (width < 800px) {
  .showroom { grid-template-columns: 1fr; gap: 0.8rem; }
  .turntable { width: 12rem; }
}
