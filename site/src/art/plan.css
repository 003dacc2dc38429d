.plan { width: 100%; height: 3.5rem; margin-bottom: 0.15rem }
.paved { fill: #e2c99b }
.water { fill: #4ba5b0 }
.rubble { fill: #8b8079 }
.piece { fill: var(--stone-top); stroke: var(--stone-line); stroke-width: 0.7 }
