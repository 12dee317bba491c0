.bars { height: 10rem; margin: 0.5rem 0 1.4rem 3rem }
text { fill: var(--faded); font-size: 0.72rem }
.amount { text-anchor: end }
line { stroke: var(--rule) }
.zero { stroke: var(--ink) }
.up { fill: var(--teal) }
.down { fill: var(--tomato) }
