.letter {
  display: grid;
  gap: 0.45rem;
  align-content: start;
  margin: 0;
  padding: 0.8rem 1rem;
  border: 0;
  border-top: 5px solid var(--slot);
  background: #fff;
  box-shadow: 0 2px 6px #0003;
  color: var(--ink);
  font: 0.82rem/1.4 "Courier New", "Liberation Mono", monospace;
  rotate: -0.8deg;
}

.letter:nth-child(even) { rotate: 0.9deg }
cite { text-align: end }
