.at-least { font-size: 0.72rem; font-family: var(--font-sans); font-weight: 400 }
