.sheet {
  grid-area: sheet;
  align-self: start;
  margin-top: 1rem;
  position: relative;
  display: flex;
  flex-direction: column;
  max-height: calc(100% - 1rem);
  padding: 1.4rem 1rem 0.5rem;
  border-radius: 8px;
  background: #f7f2e4;
  color: var(--ink);
  box-shadow: 0 0 0 7px #8a5f3a, 0 14px 30px #0008;
}

/* The clipboard's clip. */
.sheet::before {
  content: "";
  position: absolute;
  inset: -14px 32% auto;
  height: 24px;
  border-radius: 8px 8px 4px 4px;
  background: linear-gradient(#d5dae2, #8992a1);
  box-shadow: 0 2px 3px #0006;
}

dl { display: grid; grid-template-columns: none; grid-auto-flow: column; grid-auto-columns: 1fr; gap: 0; margin: 0 0 0.5rem; }
dl div { display: block; text-align: center; }
dt { color: #655f50; font-size: 0.75rem; font-weight: 700; letter-spacing: 0.1em; text-transform: uppercase; }
dd { margin: 0; font-size: 2.1rem; font-weight: 900; line-height: 1.1; font-variant-numeric: tabular-nums; }
.par, .best { color: #7d7663; }

ul { margin: 0; padding: 0; list-style: none; overflow-y: auto; }

.order {
  position: relative;
  display: grid;
  grid-template-columns: 5rem 1fr;
  align-items: center;
  gap: 0.6rem;
  margin: 0;
  padding: 0.35rem 0;
  border-top: 1px dashed #c9c0a8;
  --state: #655f50;
}

.special { --state: #8a3fc7; }
.on-the-line { --state: #946200; }
.delivered { --state: #12824c; }
.lost { --state: #c92d23; }

strong { display: block; line-height: 1.2; }
strong::first-letter { text-transform: uppercase; }
small { color: var(--state); font-weight: 600; }

.stamp {
  position: absolute;
  inset: auto auto 0.4rem 3.4rem;
  display: grid;
  place-items: center;
  width: 1.5rem;
  height: 1.5rem;
  border-radius: 50%;
  background: var(--state);
  color: #fff;
}

.strip { display: contents; }
.rosette, .unfold, .names { display: none; }

/* On a phone the orders are a strip of pictures, and a tap on it unfolds their words. */
@media (width < 800px) {
  .sheet { flex-direction: row; align-items: center; gap: 0.5rem; max-height: none; margin: 0; padding: 0.3rem 0.6rem; box-shadow: none; }
  .sheet::before { display: none; }
  dl { grid-auto-flow: row; margin: 0; }
  dl div { display: flex; align-items: baseline; justify-content: space-between; gap: 0.4rem; }
  dt { font-size: 0.65rem; letter-spacing: 0; }
  dd { min-width: 2ch; font-size: 1.2rem; }

  .strip { position: relative; display: flex; flex: 1; min-width: 0; padding-right: 0.9rem; }
  .strip ul { display: flex; flex: 1; justify-content: center; min-width: 0; overflow: visible; }
  .strip .order { display: block; flex: 0 1 4.5rem; min-width: 0; border: 0; }
  .strip .words { position: absolute; width: 1px; height: 1px; overflow: hidden; clip-path: inset(50%); }
  .stamp { inset: auto 0 0 auto; width: 1.2rem; height: 1.2rem; }
  .unfold { position: absolute; inset: 0 -0.4rem 0 0; display: flex; align-items: center; justify-content: end; width: auto; }

  .rosette {
    position: absolute;
    inset: 0 auto auto 0;
    display: grid;
    place-items: center;
    width: 1.1rem;
    height: 1.1rem;
    border-radius: 4px;
    background: #8a3fc7;
    color: #fff;
  }

  .rosette :global(svg) { width: 0.85rem; height: 0.85rem; fill: currentColor; }

  /* They hang over the stage and take none of its room, so the floor and the desk keep theirs. */
  .names { position: absolute; inset: calc(100% - 0.3rem) 0 auto; z-index: 3; display: block; padding: 0.1rem 0.6rem 0.2rem; border-radius: 0 0 8px 8px; background: inherit; }
  .sheet:has(.names) { border-radius: 8px 8px 0 0; }
  .names .order { display: flex; gap: 0.3rem; padding: 0; font-size: 0.78rem; }
  .names :global(.portrait) { flex: none; width: 1.4rem; }
  .names .words { display: flex; flex: 1; align-items: baseline; justify-content: space-between; gap: 0.3rem; }
  .names small { flex: none; font-size: inherit; line-height: 1.2; }
  .names .rosette { position: static; order: 1; flex: none; width: 1rem; height: 1rem; }
  .names .stamp { display: none; }

  /* Until then, a screen reader has them from the strip. */
  .strip:has(+ .names) .words { display: none; }
}
