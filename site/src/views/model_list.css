.models { gap: 0.4rem }
.models .tile { grid-template-columns: 3rem 1fr; gap: 0.5rem; align-items: center; padding: 0.35rem 0.7rem 0.35rem 0.3rem }
.models .tile :global(svg) { height: 3.4rem }
.summary { display: grid; gap: 0.2rem; width: 100%; text-align: start }
.to-come { color: var(--faded); font-size: 0.74rem }
.bar { display: flex; height: 0.55rem; overflow: hidden; border-radius: 1rem }
.bar, .key-safe::before { background: var(--teal) }
.refunded, .key-refunded::before { background: var(--tomato) }
.covered, .key-covered::before { background: #c4b896 }
