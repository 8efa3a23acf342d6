.app {
  display: grid;
  grid-template: auto 1fr / minmax(0, 1fr);
  height: 100dvh;
  min-height: 34rem;
  background: radial-gradient(ellipse at 42% 45%, #2a3752, #121826 75%);
}

.masthead {
  display: flex;
  align-items: center;
  justify-content: space-between;
  gap: 0.5rem;
  padding: 0.5rem 1.5rem 0.8rem;
  background:
    repeating-linear-gradient(-45deg, var(--caution) 0 10px, var(--ink) 10px 20px) bottom / 100% 5px no-repeat,
    #0e131e;
}

h1 { margin: 0; font-size: 1.3rem; font-style: italic; font-weight: 900; text-transform: uppercase; white-space: nowrap; }
nav { display: flex; gap: 0.2rem; }
h1 span { color: var(--caution); }

main {
  display: grid;
  grid-template: "stage sheet" minmax(0, 1fr) "desk sheet" auto / minmax(0, 1fr) 16.5rem;
  gap: 0 2rem;
  width: 100%;
  max-width: 110rem;
  min-height: 0;
  margin-inline: auto;
  padding: 1rem 2rem 1rem 1.5rem;
}

main.standing-in { visibility: hidden; }
main.in-words { grid-template: "stage sheet" minmax(0, 1fr) "words sheet" minmax(0, 1fr) "desk sheet" auto / minmax(0, 1fr) 16.5rem; }

/* The floor is a diamond, which leaves the stage's top right corner free. */
.briefing { grid-area: stage; place-self: start end; z-index: 1; max-width: 19rem; text-align: right; pointer-events: none; }
.briefing h2 { margin: 0; font-size: 1.6rem; font-weight: 800; overflow-wrap: anywhere; }
.briefing p { margin: 0.2rem 0 0; color: var(--faint); white-space: pre-wrap; overflow-wrap: anywhere; }

.stage { grid-area: stage; position: relative; min-height: 0; }

/* Above the lists the floor is too low to leave that corner free. */
@media (width >= 1150px) {
  .in-words .stage { margin-right: 19rem; }
}

@media (width < 1150px) {
  main { grid-template: "briefing sheet" auto "stage sheet" minmax(0, 1fr) "desk sheet" auto / minmax(0, 1fr) 15rem; }
  main.in-words { grid-template: "briefing sheet" auto "stage sheet" minmax(0, 1fr) "words sheet" minmax(0, 1fr) "desk sheet" auto / minmax(0, 1fr) 15rem; }
  .briefing { grid-area: briefing; place-self: start; max-width: none; text-align: left; }
}

@media (width < 860px) {
  nav span { display: none; }
}

@media (width < 800px) {
  .app { height: auto; min-height: 100dvh; }
  .masthead { padding-inline: 0.75rem; }
  h1 { font-size: 0.95rem; white-space: normal; line-height: 1; }
  nav { gap: 0; }
  nav button { padding-inline: 0.55rem; }
  main { grid-template: "briefing" auto "sheet" auto "stage" minmax(17rem, 1fr) "desk" auto / minmax(0, 1fr); gap: 0.5rem; padding: 0.75rem; }
  main.in-words { grid-template: "briefing" auto "sheet" auto "stage" minmax(18rem, 1fr) "words" auto "desk" auto / minmax(0, 1fr); }

  .briefing h2 { font-size: 1.25rem; }
  .stage { margin-inline: -0.7rem; }

  /* The floor slides to the foot of the stage, to leave its spare room to the orders' names. */
  main:has(:global(.names)) :global(.board) { bottom: 0; height: auto; max-height: 100%; }
}

/* The lists, or a maker's long note, would push the desk off the screen. It stays only where the whole
   stage fits above it, and after a win it makes way for the result. */
@media (width < 800px) and (height >= 34rem) {
  .in-words :global(.desk), .keeps-desk :global(.desk) { position: sticky; bottom: 0; z-index: 3; margin: 0 -0.75rem -0.75rem; padding: 0 0.75rem 0.75rem; background: #121826; }
}
