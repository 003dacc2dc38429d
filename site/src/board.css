.board { position: absolute; inset: 0; width: 100%; height: 100%; overflow: visible; user-select: none; touch-action: pinch-zoom; -webkit-tap-highlight-color: transparent }

.tile-button { fill: transparent; outline: none }
.tile-button.has-drums { cursor: grab }
.tile-button:focus-visible .floor { stroke: #1440c4; stroke-width: 6 }
.floor.exact { pointer-events: fill }
.backdrop { fill: transparent }
.badge-button { outline: none }
