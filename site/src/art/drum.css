.side { fill: var(--stone); stroke: var(--stone-line); stroke-width: 1.2; stroke-linejoin: round }
.side.dark { fill: color-mix(in srgb, var(--stone), #2b1c3d 32%) }
.shading { fill: url(#shading) }
.top { fill: var(--stone-top); stroke: var(--stone-line); stroke-width: 1.2; stroke-linejoin: round }
.flutes, .carving { fill: none; stroke: var(--stone-line); stroke-width: 1.2; stroke-linecap: round }
.flutes, ellipse.carving { opacity: 0.4 }
.socket { fill: var(--stone-line); opacity: 0.7 }
.petal { fill: #e9b53f; stroke: #8a5d14; stroke-width: 0.9 }
.numeral { fill: var(--stone-ink); font: 700 19px var(--font-heading); text-anchor: middle }
.sheer { opacity: 0.6 }
