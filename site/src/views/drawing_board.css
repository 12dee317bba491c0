.sketch {
  display: grid;
  grid-template-columns: 7.2rem 1fr;
  gap: 0 0.75rem;
  align-items: center;
  padding: 0.6rem 0.9rem;
  border-radius: var(--radius);
  background:
    linear-gradient(#1f6f7814 1px, #0000 0) 0 0 / 14px 14px,
    linear-gradient(90deg, #1f6f7814 1px, #0000 0) 0 0 / 14px 14px,
    var(--mist);
}

.sketch :global(.portrait) { grid-row: span 2 }
.sketch dl { align-self: end }
.sketch small { align-self: start; color: var(--faded) }
.cost { border-bottom: 1px solid var(--ink); padding-bottom: 0.3rem }
fieldset { display: block; min-width: 0; margin: 0; padding: 0; border: 0 }
legend { margin: 0 0 0.3rem; padding: 0; font-weight: 700 }
.parts { display: grid; grid-template-columns: repeat(5, minmax(0, 1fr)); gap: 0.3rem }
.parts b { font-size: 0.74rem }
.pitch { margin: 0.35rem 0 0; font: italic 0.85rem var(--font-heading); color: var(--faded) }

/* The rigs are below the board here, and mustn't move when a longer pitch wraps. */
@media (width < 40rem) {
  .pitch { min-height: 2lh }
}
