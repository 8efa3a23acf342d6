.desk {
  grid-area: desk;
  display: flex;
  flex-wrap: wrap;
  align-items: center;
  justify-content: center;
  gap: 0.6rem 2rem;
}

.remark {
  flex-basis: 100%;
  display: grid;
  place-items: center;
  min-height: 1.6em;
  margin: 0;
  font-size: 1.05rem;
  text-align: center;
  color: var(--faint);
}

.remark.helpful { color: var(--caution); }
.remark.good { color: var(--go); }
.remark.bad { color: var(--alarm-text); font-weight: 700; }

.levers { display: flex; gap: 0.7rem; padding-bottom: 6px; }
.tools { display: flex; gap: 0.4rem; }

.lever {
  display: grid;
  place-content: center;
  justify-items: center;
  gap: 2px;
  width: 5.2rem;
  height: 4rem;
  border-radius: 16px;
  background: var(--line);
  color: var(--ink);
  box-shadow: 0 6px 0 var(--line-shade), inset 0 2px 0 #fff6;
  transition: translate 60ms, box-shadow 60ms;
  touch-action: manipulation;
  user-select: none;
}

.lever:hover { filter: brightness(1.1); }
.lever:active { translate: 0 5px; box-shadow: 0 1px 0 var(--line-shade); }
.lever.advised { outline: 3px solid #fff; outline-offset: 3px; }
.lever:disabled { opacity: 0.4; }
.lever b { font-size: 1.7rem; font-weight: 900; line-height: 1; }

.lever small {
  display: flex;
  align-items: center;
  gap: 3px;
  height: 1rem;
  color: inherit;
  font-weight: 700;
}

@media (width < 800px) {
  .remark { min-height: 3em; font-size: 0.95rem; }
  .levers { flex-basis: 100%; }
  .lever { flex: 1; width: auto; }
  .tools button { padding-inline: 0.6rem; }
}
