.scene { display: block; width: 100%; border-radius: var(--radius) }
.homes { --wall: #f6e3c0; --floor: #a9bfa0 }
.cafes { --wall: #f4d9cb; --floor: #c5c0b6 }
.schools { --wall: #e4ecd2; --floor: #cfae84 }
.wall { fill: var(--wall) }
.floor { fill: var(--floor) }

.line, .glass, .red, .green, .yellow, .white { stroke: #6d6659; stroke-width: 1.5; stroke-linejoin: round }
.line { fill: none }
.glass { fill: #d5ebf0 }
.red { fill: #d9705a }
.green { fill: #3c6e60 }
.yellow { fill: #edc45f }
.white { fill: #fffbf1 }
text { fill: #fffbf1; font: italic 19px var(--font-heading); text-anchor: middle }
