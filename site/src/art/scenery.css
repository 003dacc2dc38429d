.scenery { position: absolute; inset: 0; width: 100%; height: 100%; overflow: visible; pointer-events: none }

.sky-high { stop-color: var(--sky-high) }
.sky-low { stop-color: var(--sky-low) }
.sea-far { stop-color: var(--sea-far) }
.sea-middle { stop-color: var(--sea-middle) }
.sea-near { stop-color: var(--sea-near) }

.sun { fill: #fffbe8; translate: 0 var(--sun-height) }
.cloud { fill: #fff; opacity: 0.55 }
.far-hills { fill: color-mix(in srgb, var(--hills), var(--sky-low) 50%) }
.near-hills { fill: var(--hills) }
.waves { stroke: #fff; stroke-width: 2.2; stroke-linecap: round; opacity: 0.22 }
.hull { fill: #5a3a33 }
.sail { fill: #fff6e4 }

.shallows { fill: #7fe0d0; stroke: #7fe0d0; stroke-width: 46; stroke-linejoin: round; opacity: 0.22 }
.surf { fill: #f2fbf6; stroke: #f2fbf6; stroke-width: 15; stroke-linejoin: round; opacity: 0.8 }
.cliff { stroke: #6d5040; stroke-width: 0.6; stroke-linejoin: round }
.turf { fill: #a3ad62; stroke: #a3ad62; stroke-width: 7; stroke-linejoin: round }
.grass { stroke: #73833f; stroke-width: 1.8; stroke-linecap: round }
.poppy { fill: #d9402a }
.trunk { stroke: #5a3a33; stroke-width: 6; stroke-linecap: round }
.leaves { fill: #41602f }
.leaves.lit { fill: #5f7f3c }
