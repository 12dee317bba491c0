.masthead {
  position: sticky;
  top: 0;
  z-index: 5;
  display: flex;
  flex-wrap: wrap;
  gap: 0.2rem 1rem;
  align-items: center;
  padding: 0.45rem var(--margin);
  border-bottom: 5px solid #57534a;
  background: var(--ink);
  color: var(--paper);
}

h1 { flex: 1; color: var(--mustard); font-size: 1.55rem; white-space: nowrap }
dl { display: flex; gap: 1rem }
dl > div { min-width: 6.2rem }
dl > .date { min-width: 7.6rem }
dl > .owed { min-width: 9rem }
dt { color: #c9c0ac; font-size: 0.72rem }
dd { font-size: 1.15rem; font-weight: 700; line-height: 1.2; white-space: nowrap }
.overdrawn { color: #ff9a85 }
.menu { display: flex }
.menu :global(button) { color: inherit }
.menu :global(button:hover) { background: #fff2 }
.lease { position: absolute; bottom: -5px; left: 0; height: 5px; background: var(--mustard) }

/* The rows are set by the width alone. If a longer figure could wrap one, Pause would move. */
@media (width >= 64rem) {
  .masthead { flex-wrap: nowrap }
}

@media (width < 64rem) {
  h1 { font-size: 1.15rem }
  dl { order: 1; width: 100%; justify-content: space-between; gap: 0 }
  dl > div { min-width: 0 }
  dt { white-space: nowrap }
  dd { font-size: 1rem }
}

@media (width < 32rem) {
  dl { display: grid; grid-template-columns: repeat(3, auto) }
  dl > .date, dl > .owed { min-width: 0 }
  dd { font-size: 0.92rem }
  .covered { display: flex; grid-area: 2 / 1 / 3 / 4; gap: 0.4rem; align-items: baseline }
  .covered dd { font-size: 0.8rem }
}
