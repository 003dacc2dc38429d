.stars { display: inline-flex; gap: 0.1em }
.star { width: 1em; height: 1em; color: #bfb29c; stroke-width: 1.5 }
.star.earned { color: #9a6812; fill: #f3bd3e }
