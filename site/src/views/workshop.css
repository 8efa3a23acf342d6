dialog.workshop { width: 66rem; max-height: calc(100dvh - 1rem); padding-block: 1rem 0; scroll-padding-bottom: 7rem; }

/* --plan-shape is the plan's width over its height, which is 7 by 5. The view sets those two. */
.bench { --plan-shape: calc(var(--plan-columns) / var(--plan-rows)); display: grid; grid-template: "table toolbar" auto "table details" 1fr "outcome outcome" auto / minmax(0, 1fr) 22.5rem; gap: 0.4rem 1.5rem; }

.toolbar { grid-area: toolbar; display: flex; gap: 0.3rem; margin-top: 0.6rem; }
.toolbar button { padding-inline: 0.6rem; }
.toolbar .end { margin-left: auto; }

/* The plan shrinks in a low window, so that the tools stay in sight. */
.table { grid-area: table; width: min(100%, max(30rem, (100dvh - 21rem) * var(--plan-shape))); margin-inline: auto; }
.notice { display: grid; place-items: center; min-height: 2.2rem; margin: 0.6rem 0 0; color: var(--faint); line-height: 1.2; text-align: center; }
.refused { color: var(--alarm-text); font-weight: 700; }

.details { grid-area: details; }
.details p { margin: 0; }
h3, .text-field span { margin: 0.7rem 0 0.3rem; color: var(--faint); font-size: 0.8rem; font-weight: 600; letter-spacing: 0.1em; text-transform: uppercase; }

.loops { display: grid; gap: 0.25rem; margin: 0; padding: 0; list-style: none; outline: none; }
.loops li { display: flex; align-items: center; gap: 0.4rem; margin: 0; padding-left: 0.4rem; border-radius: 10px; background: var(--raised); }
.loops b { display: grid; place-items: center; flex: none; width: 1.6rem; height: 1.6rem; border-radius: 50%; background: var(--line); color: var(--ink); font-weight: 900; }
.loops span { flex: 1; font-size: 0.9rem; }

.wanted { display: grid; grid-template-columns: 7rem minmax(0, 1fr); align-items: center; margin: 0.25rem 0 0; }
.wanted > * { grid-column: auto; }
.wanted span::first-letter { text-transform: uppercase; }
.special span { color: #d3a8ff; }
.text-field { gap: 0; margin: 0; }

.outcome { grid-area: outcome; position: sticky; bottom: 0; display: flex; flex-wrap: wrap; align-items: center; justify-content: end; gap: 0.4rem; padding: 0.7rem 0; border-top: 1px solid var(--raised-more); background: var(--panel); }
.verdict { flex: 1 0 auto; margin: 0; color: var(--caution); font-size: 1.15rem; font-weight: 800; }
.verdict.good { color: var(--go); }
.outcome .primary span { overflow: hidden; text-overflow: ellipsis; white-space: nowrap; }

@media (width < 800px) {
  dialog.workshop { padding: 0.5rem 0.5rem 0; }
  .bench { grid-template: "toolbar" "table" "details" "outcome" / minmax(0, 1fr); }
  .toolbar { margin: 0; }
  .notice { min-height: 2.6rem; font-size: 0.9rem; }
  .verdict { flex-basis: 100%; font-size: 1rem; text-align: center; }
  .outcome button { padding-inline: 0.6rem; }
  .outcome .primary { flex: 1 1 0; min-width: 0; }
}
