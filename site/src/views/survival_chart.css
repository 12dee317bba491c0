.survival { height: 10.5rem; margin: 1.5rem 0.9rem 2.8rem 3.7rem }
svg { overflow: visible }
text { fill: var(--faded); font-size: 0.72rem; text-anchor: middle }
.side, .flipped { text-anchor: end }
.remaining { fill: var(--teal); font-weight: 700 }
.grid { stroke: var(--rule) }
.cursor { stroke: var(--ink) }

path { fill: none; stroke-width: 3; stroke-linejoin: round; vector-effect: non-scaling-stroke }
.band { fill: #1f6f782e }
.tested { stroke: var(--teal) }
.customers { stroke: var(--ink) }
.by-parts { stroke: var(--ink); stroke-width: 2; stroke-dasharray: 6 4 }
.marker { fill: var(--sheet); stroke: var(--teal); stroke-width: 2 }
.marker[data-slot] { fill: var(--slot); stroke: var(--sheet); stroke-width: 1.5 }
.unknown { fill: #26282b12 }
.shrug { font: italic 1rem var(--font-heading) }
.promise { stroke: var(--tomato); stroke-width: 2; stroke-dasharray: 5 4 }
.promise-label { fill: var(--tomato); font-weight: 700 }

.key-standing::before { border: 2px solid var(--teal) }
.legend .key-band::before { border-radius: 0; background: #1f6f7844 }
.legend .key-customers::before { width: 1.2em; height: 3px; border-radius: 0; background: var(--ink); vertical-align: middle }
.legend .key-parts::before { width: 1.5em; height: 0; border-top: 2px dashed var(--ink); border-radius: 0; vertical-align: middle }
.reading, .parts-reading { margin-top: 0.4rem; font-size: 0.9rem; font-weight: 600 }
