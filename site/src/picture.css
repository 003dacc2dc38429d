.shadows { fill: none; stroke: #4a2f4a; stroke-linecap: round; opacity: 0.24 }
.picture { pointer-events: none }
.faint { opacity: 0.3 }
.ghosts { opacity: 0.72 }
.memory { opacity: 0.26 }
