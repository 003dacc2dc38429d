.block path { stroke: var(--block-line, #a3835a); stroke-width: 1; stroke-linejoin: round }
.upper { fill: var(--block-top, #cdb083) }
.south { fill: var(--block-south, #c3a173) }
.east { fill: var(--block-east, #98795a) }

.tile { fill: #dfc495 }
.tile.pale { fill: #e7d0a5 }
.crack { fill: none; stroke: #b5966a; stroke-width: 1.6; stroke-linejoin: round }
.moss { fill: #9aa55c; opacity: 0.75 }
.earth { fill: #8f9a55 }

.plinth { fill: var(--stone); stroke: var(--stone-line); stroke-width: 2 }
.fret { fill: none; stroke: #e9b53f; stroke-width: 4; stroke-dasharray: 8 4 }
.seat { fill: var(--stone-top); stroke: var(--stone-line); stroke-width: 1.5 }
.carving { fill: none; stroke: var(--stone-line); opacity: 0.5 }
.socket { fill: var(--stone-line) }

.water { fill: #4ba5b0 }
.bank { fill: #33737f }
.ripple { fill: none; stroke: #c7ecea; stroke-width: 2.5; stroke-linecap: round; opacity: 0.7 }
.lily { fill: #8fc070 }

.rubble path { stroke: #6c6258; stroke-width: 1; stroke-linejoin: round }
.lit { fill: #b9ae9e }
.unlit { fill: #8b8079 }
.bush { fill: #5f7a41 }
