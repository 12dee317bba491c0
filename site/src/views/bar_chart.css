.frame { position: relative; padding: 0.5rem 0 1.4rem 3rem }
.bars { display: block; width: 100%; height: 10rem; overflow: visible }
text { fill: var(--faded); font-size: 0.72rem }
.amount { text-anchor: end }
line { stroke: var(--rule) }
.zero { stroke: var(--ink) }
.up { fill: var(--teal) }
.down { fill: var(--tomato) }
