.briefing { display: grid; grid-template-columns: 10rem 1fr; gap: 1.25rem; align-items: center }
ol, ul { display: grid; gap: 0.6rem; margin: 0; font-size: 1rem }

@media (width < 40rem) {
  .briefing { grid-template-columns: 1fr }
  .briefing :global(.machine) { height: 9rem }
}
