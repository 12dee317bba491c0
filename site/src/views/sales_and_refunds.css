.key-up::before { background: var(--teal) }
.key-down::before { background: var(--tomato) }
