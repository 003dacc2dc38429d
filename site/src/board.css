.board { position: absolute; inset: 0; width: 100%; height: 100%; overflow: visible; user-select: none; touch-action: pinch-zoom; -webkit-tap-highlight-color: transparent }

/* Under 32rem the workshop's toolbar can't go beside the court, and up to 32rem high it may not fit
   below. See SMALL WINDOWS in app.css. The court may then take up most of a page that scrolls, so a
   finger can scroll by the sea round it. An inline element's touch-action is ignored. */
@media (max-height: 32rem) and (width < 32rem) {
  .board { touch-action: pan-y pinch-zoom }
  .tile-button, .badge-button { display: block; touch-action: pinch-zoom }
}

.tile-button { fill: transparent; outline: none }
.tile-button.has-drums { cursor: grab }
.tile-button:focus-visible .floor { stroke: #1440c4; stroke-width: 6 }
.floor.exact { pointer-events: fill }
.backdrop { fill: transparent }
.badge-button { outline: none }
