.roof { --block-top: #fffdf7; --block-south: #f6f0e2; --block-east: #bdb2b0; --block-line: #7d7268 }

.marble { fill: #fbf6ea; stroke: #7d7268; stroke-width: 1.2; stroke-linejoin: round }
.red { fill: #c4492f }
.blue { fill: #285b8f }
.gold { fill: #e9b53f; stroke: #8a5d14; stroke-width: 1; stroke-linejoin: round }
.grooves { stroke: #143557; stroke-width: 1.6 }
.slope { fill: #dd7a52; stroke: #74291b; stroke-width: 1.2; stroke-linejoin: round }
.slope.shaded { fill: #b95a3e }
.rib { stroke: #74291b; stroke-width: 1.6; opacity: 0.55 }

.embers { fill: #6b2a12; stroke: #f6d470; stroke-width: 4 }
.glow { fill: #ffd66b; opacity: 0.3 }
.flame { fill: #f2762e }
.flame.heart { fill: #ffe27a }

/* The roof falls upward too. */
@media (prefers-reduced-motion: no-preference) {
  :global(.crown) .beam { animation: fall-upward 0.7s cubic-bezier(0.2, 0.9, 0.4, 1.15) both }
  :global(.crown) .gable { animation: fall-upward 0.8s 0.35s cubic-bezier(0.2, 0.9, 0.4, 1.15) both }
  :global(.crown) .fire { animation: kindle 0.5s 0.6s backwards, flicker 0.5s 1.1s ease-in-out infinite alternate }
}

@keyframes fall-upward { from { opacity: 0; translate: 0 190px } }
@keyframes kindle { from { scale: 0 } }
@keyframes flicker { to { transform: scale(0.94, 1.1) skewX(-4deg) } }
