path, rect, circle, ellipse { stroke: var(--ink); stroke-width: 1.4; stroke-linejoin: round }

.pine { fill: #f0cf94 }
.oak { fill: #9a6234 }
.beech { fill: #d9a866 }
.ply { fill: #cf8a4a }
.cane { fill: #f3d88a }
.steel { fill: #b9c6cc }
.brass { fill: #f2bb2e }
.enamel { fill: #fffdf7 }
.plastic { fill: #3aa7d8 }
.leather { fill: #8c2f2b }
.fiberglass { fill: #f07f35 }
.vinyl { fill: #f7a3c4 }
.dot { fill: var(--ink); stroke: none }
.shadow { fill: #0002; stroke: none }
.wire { fill: none; stroke-width: 2.2; stroke-linecap: round }
.weave { fill: none; stroke: #a9772f; stroke-width: 2; stroke-dasharray: 2 2.5 }
.glint { fill: none; stroke: #fff; stroke-width: 2; stroke-linecap: round }

.chair > g { transform-origin: 0 -44px }
.chair[data-broken] > g { transition: transform 0.45s cubic-bezier(0.4, 0, 0.5, 1.35) }

[data-broken="legs"] .front-leg { transform: translate(8px, 62px) rotate(-86deg) }
[data-broken="legs"] .rear-leg { transform: translate(-6px, 6px) rotate(8deg) }
[data-broken="legs"] .cushion,
[data-broken="legs"] .backrest { transform: translate(-3px, 20px) rotate(36deg) }

[data-broken="joints"] .front-leg { transform: translate(8px, 60px) rotate(-82deg) }
[data-broken="joints"] .rear-leg { transform: translate(-8px, 60px) rotate(82deg) }
[data-broken="joints"] .cushion { transform: translate(8px, 31px) rotate(-5deg) }
[data-broken="joints"] .backrest { transform: translate(8px, 30px) rotate(-24deg) }

[data-broken="seat"] .cushion { transform: translate(2px, 20px) rotate(-52deg) }
[data-broken="seat"] .backrest { transform: translate(12px, 14px) rotate(-72deg) }
