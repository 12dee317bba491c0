@import "stet/look";

@palette { color: #1f6f78; gray: warm }

/* The colors of a 1950s furniture catalog. */
:root {
  --ink: #26282b;
  --faded: #655e52;
  --paper: #f3ead6;
  --sheet: #fffbf1;
  --rule: #ddd0b4;
  --teal: #1f6f78;
  --mist: #dcebe6;
  --mustard: #f2bb2e;
  --tomato: #c13d24;
  --radius: 8px;
  --margin: max(0.75rem, (100% - 80rem) / 2);
  --font-heading: Rockwell, "Rockwell Nova", "Roboto Slab", Georgia, "DejaVu Serif", serif;
  --font-sans: "Avenir Next", Avenir, "Segoe UI", "Liberation Sans", system-ui, sans-serif;
}

.page { min-height: 100dvh; background: var(--paper); color: var(--ink); font-variant-numeric: tabular-nums }
h1, h2, h3, p, dl, dd, figure { margin: 0 }

main { padding: 0.75rem var(--margin) 2rem }
.hint { color: var(--faded); font-size: 0.82rem }

:where(.panel > header, .rigs) button { border: 1.5px solid var(--ink); font-weight: 600 }
:where(.panel > header, .rigs) button:where(:not(.primary, :hover)) { background: var(--sheet) }
.onward { background: var(--mustard) }
.onward:hover { background: #f7cf63 }
button.icon[aria-pressed="true"] { border-color: var(--ink); background: var(--mustard) }

.desk { display: grid; grid-template-columns: 22.5rem minmax(0, 1fr); gap: 1rem; align-items: start }
.pile { display: grid; grid-template-columns: minmax(0, 1fr); gap: 1rem }

.panel {
  --background: var(--sheet);
  display: grid;
  grid-template-columns: minmax(0, 1fr);
  gap: 0.7rem;
  padding: 0.9rem 1rem;
  border: 2px solid var(--ink);
  border-radius: 12px;
  background: var(--sheet);
  box-shadow: 3px 3px 0 #26282b22;
}

h2 { font-family: var(--font-heading); font-size: 1.1rem }
.panel > header { display: flex; flex-wrap: wrap; gap: 0.5rem; align-items: center }
.panel > header > :first-child { margin-inline-end: auto }

/* Nothing in a header with the clock is sized by words that change, so Pause stays where it is. */
.panel > .timed { align-items: start }
.timed > :first-child { flex: 1 1 13rem }
.timed > h2 { padding-block: 0.3rem }
.clock-buttons { display: flex; flex-wrap: wrap; gap: 0.5rem; margin-inline-start: auto }
.clock { width: 13.5rem }

.with-post { display: flex; flex-wrap: wrap; gap: 1rem; align-items: start }
.with-post > .panel { flex: 3 1 26rem; min-width: 0 }
.with-post > .letter { flex: 1 1 16rem }

.notice { width: 44rem; max-width: calc(100% - 1.5rem); border: 2px solid var(--ink); background: var(--sheet) }
.notice[open] { display: grid; gap: 0.9rem }
.notice > * { margin: 0 }
.notice h2 { font-size: 1.45rem }

.facts { display: grid; gap: 0.3rem; font-size: 0.88rem }
.facts > div { display: flex; justify-content: space-between; gap: 0.5rem }
.facts dt { margin: 0; color: inherit; font-size: inherit; font-weight: 400 }
.facts dd { font-weight: 700; white-space: nowrap }

.figures { display: flex; flex-wrap: wrap; gap: 0.5rem }
.figures > div { flex: 1 1 8.5rem; padding: 0.5rem 0.75rem; border-radius: var(--radius); background: var(--paper) }
.figures dt { color: var(--faded); font-size: 0.82rem }
.figures dd:not(.hint) { font: 700 1.35rem var(--font-heading); white-space: nowrap }
.loss { color: var(--tomato) }

[role="tablist"] { margin-bottom: 0.75rem }
[role="tab"] { font-size: 1rem; font-weight: 700 }
[role="tabpanel"] { margin: 0; padding: 0 }

.tile {
  display: grid;
  justify-items: center;
  gap: 0;
  padding: 0.3rem 0.15rem;
  border: 2px solid var(--rule);
  border-radius: var(--radius);
  line-height: 1.25;
  text-align: center;
}

.tile svg { width: 100%; height: 2.4rem }
.tile small { font-size: 0.74rem; color: var(--faded) }
.tile:hover:enabled { border-color: var(--ink) }
.tile[aria-pressed="true"] { border-color: var(--ink); background: #fbe7a8 }
.tile:disabled { border-style: dashed; opacity: 0.6 }
.tile:disabled svg { filter: grayscale(1); opacity: 0.5 }

/* Legs, joints and seats each keep one color, wherever they're named or seen to break. */
[data-slot="legs"] { --slot: #c13d24 }
[data-slot="joints"] { --slot: #7a4fb5 }
[data-slot="seat"] { --slot: #c98400 }

.legend { display: flex; flex-wrap: wrap; gap: 0.1rem 1rem; color: var(--faded); font-size: 0.78rem }

:where(.legend span, legend[data-slot], span[data-slot])::before {
  content: "";
  display: inline-block;
  width: 0.7em;
  height: 0.7em;
  margin-inline-end: 0.4em;
  border-radius: 50%;
  background: var(--slot);
}

@media (width < 60rem) {
  .desk { grid-template-columns: minmax(0, 1fr) }
  .onward { flex-grow: 1 }
  .main-first > :first-child { order: 1 }
}

@media (width < 40rem) {
  .clock-buttons, .pause, .clock { flex-grow: 1 }
}
