.board { position: absolute; inset: 0; width: 100%; height: 100%; overflow: visible; user-select: none }
.shadows { fill: none; stroke: #4a2f4a; stroke-linecap: round; opacity: 0.24 }
