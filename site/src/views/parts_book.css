/* The data table turns its rows into cards at this width. An untried part's card is one line. */
@media (width <= 48rem) {
  .parts-book :global(tr):has(.untried) {
    display: grid;
    grid-template-columns: 7.75rem auto;
    gap: 0;
    align-items: baseline;
    padding-block: 0.4rem;
  }

  .parts-book :global(tr):has(.untried) > :global(td) { margin: 0; padding: 0 }
  .parts-book :global(tr):has(.untried) > :global(td):not(:first-child, :has(.untried)) { display: none }

  /* These are the break after the name, and the label of the cell. */
  .parts-book :global(tr):has(.untried)::before,
  .parts-book :global(td):has(.untried)::before { content: none }
}

@media (width > 48rem) {
  .its-chairs { display: none }
}
