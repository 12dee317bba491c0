.markets { display: grid; grid-template-columns: repeat(3, 1fr); gap: 0.3rem }
.markets .tile { padding-block: 0.7rem }
.facts { padding-top: 0.7rem; border-top: 1px solid var(--ink) }
