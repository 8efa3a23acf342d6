.result {
  position: absolute;
  inset: 0;
  z-index: 2;
  display: grid;
  justify-items: center;
  gap: 0.4rem;
  width: min(26rem, 94%);
  height: fit-content;
  margin: auto;
  padding: 1.2rem;
  border: 2px solid var(--caution);
  border-radius: 18px;
  background: var(--panel);
  box-shadow: 0 20px 60px #000a;
  text-align: center;
}

.parade { display: flex; justify-content: center; width: 100%; }
.parade span { flex: 0 1 7rem; min-width: 0; }

h2 { margin: 0; font-size: 1.6rem; font-weight: 900; }
p { margin: 0; color: var(--faint); }
.score { display: flex; font-size: 2.4rem; }
.choices { display: flex; gap: 0.6rem; margin-top: 0.6rem; }

@media (prefers-reduced-motion: no-preference) {
  .result { animation: arrive 250ms ease-out; }
  .parade span { animation: roll-in 450ms ease-out backwards; }
}

@keyframes arrive { from { scale: 0.85; opacity: 0; } }
@keyframes roll-in { from { translate: -3rem -1.5rem; opacity: 0; } }
