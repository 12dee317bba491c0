/* A chart sets its drawing's height, and a margin for the words on its axes. */
.frame { position: relative; display: flex }
svg { width: 100%; min-width: 0; overflow: visible }

.chart-keys { position: absolute; inset: 0 -0.4rem 0.15rem; border-radius: var(--radius); pointer-events: none }
.chart-keys:focus-within { outline: 2px solid var(--teal) }
.chart-keys:not(:focus-within) small { display: none }
small { position: absolute; top: -0.8rem; right: 0.75rem; padding: 0 0.5rem; border-radius: var(--radius); background: var(--teal); color: var(--sheet); font-weight: 600 }
