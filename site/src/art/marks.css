.tile-mark rect { stroke-width: 5 }
.held rect { fill: #ffd95e99; stroke: #fff3c4 }
.hinted rect { fill: #ffe58a77; stroke: #fff3c4 }
.blocked rect { fill: #d8271d66; stroke: #c21d14 }

.cross { pointer-events: none; animation: appear 0.2s }
.cross circle, .sign circle { fill: #c21d14; stroke: #fff; stroke-width: 2 }
.cross path, .sign path { stroke: #fff; stroke-width: 3.5; stroke-linecap: round }

.paving-mark rect { fill: none }
.edge { stroke: #fff; stroke-width: 11 }
.band { stroke: #c21d14; stroke-width: 6 }

.badge-mark { cursor: pointer; animation: appear 0.2s }
.reach { fill: transparent }
.disc { fill: #ffd24a; stroke: #5c3a0c; stroke-width: 2 }
.badge-mark path { fill: none; stroke: #4a2d06; stroke-width: 3; stroke-linecap: round; stroke-linejoin: round }

.arc { pointer-events: none; fill: none; stroke-linecap: round; stroke-linejoin: round }
.casing { stroke: #5c3a0c; stroke-width: 8 }
.dashes { stroke: #ffd24a; stroke-width: 4.5; stroke-dasharray: 11 7; animation: march 0.6s linear infinite }
.head { fill: #ffd24a; stroke: #5c3a0c; stroke-width: 2 }

@keyframes appear { from { opacity: 0 } }
@keyframes march { to { stroke-dashoffset: -18 } }

@media (prefers-reduced-motion: reduce) {
  .dashes { animation: none }
}
