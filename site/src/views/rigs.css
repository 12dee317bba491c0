/* No label and no new rig changes the size of anything here, so each Stop stays where it is. */
.rig-buttons { display: flex; gap: 0.5rem; width: 100% }
.rig-buttons :global(.buy) { width: 9rem }

.rigs {
  display: grid;
  grid-template-columns: repeat(5, minmax(0, 7.6rem));
  justify-content: space-evenly;
  gap: 0.8rem 0.3rem;
  margin: 0;
  padding: 0.7rem 0.4rem 0.6rem;
  border-radius: var(--radius);
  background: var(--mist);
  list-style: none;
}

li { position: relative; display: grid; grid-template-columns: 100%; justify-items: center; gap: 0.15rem; margin: 0 }

.counter {
  min-width: 4.2rem;
  padding: 0.1rem 0.3rem;
  border-radius: 4px;
  background: var(--ink);
  color: #ffe9a8;
  font: 700 0.85rem ui-monospace, "Liberation Mono", monospace;
  text-align: center;
}

.other-design {
  position: absolute;
  top: 0;
  margin-top: 25%;
  padding: 0.1rem 0.25rem;
  border: 1px solid var(--ink);
  border-radius: 4px;
  background: var(--sheet);
  color: var(--ink);
  font-size: 0.7rem;
  line-height: 1.2;
  text-align: center;
}

.state { font-size: 0.72rem; white-space: nowrap }
li :global(button) { width: min(100%, 5rem); margin-block: 0.1rem; padding-inline: 0; font-size: 0.74rem }

@media (width < 40rem) {
  .rig-buttons :global(button) { flex-grow: 1 }
  .rigs { grid-template-columns: repeat(4, minmax(0, 1fr)) }
}
