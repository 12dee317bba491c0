/* If this page were short, the browser would scroll back as it took over from the lab, and could
   bring its button under a pointer that was on its way to Stop. */
.ending { min-height: calc(100dvh + 24rem); align-content: start }

.panel.verdict { grid-template-columns: 10rem minmax(0, 1fr); gap: 1.5rem; align-items: center }
.verdict h2 { font-size: 1.9rem }
.secrets { display: grid; grid-template-columns: repeat(5, 1fr); gap: 0.4rem; margin: 0; padding: 0 }
.secrets li { margin: 0 }
.secrets .flawed { border-color: var(--tomato); background: #fbe6df }

@media (width < 40rem) {
  .panel.verdict { grid-template-columns: minmax(0, 1fr) }
  .verdict :global(.machine) { height: 11rem }
  .secrets { grid-template-columns: repeat(3, 1fr) }
}
