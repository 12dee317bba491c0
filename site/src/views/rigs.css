.rigs {
  display: flex;
  flex-wrap: wrap;
  justify-content: space-evenly;
  gap: 0.8rem 0.3rem;
  margin: 0;
  padding: 0.7rem 0.4rem 0.6rem;
  border-radius: var(--radius);
  background: var(--mist);
  list-style: none;
}

li { display: grid; flex: 1 1 4.8rem; justify-items: center; align-content: start; gap: 0.15rem; min-width: 0; max-width: 7.6rem; margin: 0 }

.counter {
  min-width: 4.2rem;
  padding: 0.1rem 0.3rem;
  border-radius: 4px;
  background: var(--ink);
  color: #ffe9a8;
  font: 700 0.85rem ui-monospace, "Liberation Mono", monospace;
  text-align: center;
}

.other-design { font-size: 0.7rem; text-align: center }
.state { font-size: 0.72rem; white-space: nowrap }
li button { min-width: 4.2rem; padding-inline: 0.35rem; font-size: 0.74rem }

@media (width < 40rem) {
  li { flex: 0 0 23.5% }
}
