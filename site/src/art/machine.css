.machine { display: block; width: 100% }
path, rect, circle { stroke: var(--ink); stroke-width: 1.6; stroke-linejoin: round; stroke-linecap: round }
text { font: 700 17px var(--font-heading); text-anchor: middle; fill: var(--ink) }

.girder { fill: var(--teal) }
.motor { fill: var(--mustard) }
.chrome { fill: #e4eaec }
.casing { fill: #7fa8d1 }
.belt { fill: #8a5530 }
.unloaded { opacity: 0.25 }
.seam, .rivets { fill: none }
.rivets { stroke-width: 2.4; stroke-dasharray: 0 8.5 }
.pockets { fill: #b7d0e8; stroke-width: 1.2 }
.lamp { fill: #c9d2d0 }
.sitting .lamp { fill: #7fe07a }
.lamp.alarm { fill: #ff5a3c }

.crash { fill: var(--tomato); stroke: var(--sheet); stroke-width: 4; paint-order: stroke; font-size: 19px }

@media (prefers-reduced-motion: no-preference) {
  .sitting .ram { animation: sit 0.7s infinite ease-in-out; transform-origin: 0 -104px }
  .sitting .sample { animation: flex 0.7s infinite ease-in-out }
}

@keyframes sit {
  40% { transform: translateY(48px) }
  55% { transform: translateY(54px) scale(1.14, 0.94) }
  68% { transform: translateY(48px) }
}

@keyframes flex {
  40%, 68% { transform: none }
  55% { transform: scale(1.04, 0.94) }
}
