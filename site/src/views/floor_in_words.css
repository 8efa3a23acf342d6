/* The floor is a diamond, which leaves the stage's bottom left corner free. */
.switch { grid-area: stage; place-self: end start; z-index: 1; }
.switch[aria-expanded="true"] { grid-area: words; }

.lists {
  grid-area: words;
  display: grid;
  grid-template-columns: repeat(auto-fit, minmax(8.5rem, 1fr));
  gap: 0.6rem 1rem;
  margin: 0.4rem 0 2.4rem;
  padding: 0.5rem 0.8rem;
  border-radius: 12px;
  background: var(--raised);
  color: var(--faint);
  font-size: 0.8rem;
  line-height: 1.35;
  overflow-y: auto;
}

h3 { margin: 0 0 0.2rem; border-bottom: 2px solid var(--line); color: var(--line); font-size: 0.9rem; }
ol { margin: 0; padding: 0; list-style-type: ""; }
li { margin: 0; padding-left: 1.2em; text-indent: -1.2em; }
strong { color: #fff; }
b { color: var(--go); }
.dead-end { color: var(--alarm-text); }

@media (width < 800px) {
  .switch[aria-expanded="true"] { grid-area: stage; }
  .lists { margin: 0; }
}
