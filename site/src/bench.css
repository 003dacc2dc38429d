.bench { display: flex; flex-wrap: wrap; justify-content: space-between; gap: 0.25rem 1rem; width: 100%; padding-bottom: 0.4rem; border-bottom: var(--paper-line) }

.sizes { display: flex; flex: 0 1 22rem; justify-content: space-between }
.stepper { display: grid; grid-template-columns: auto 1.5rem auto; place-items: center }
.caption { grid-column: span 3; font-size: 0.65rem; font-weight: 700; line-height: 1.3; letter-spacing: 0.14em; text-transform: uppercase }
.stepper button { width: 2rem; min-width: 0; height: 2rem; min-height: 0; padding: 0; border: var(--paper-line); border-radius: 50% }
output { font: 1.35rem / 1 var(--font-heading); font-variant-numeric: lining-nums }

.brushes { display: flex; flex: 0 1 26rem; gap: 0.125rem }
.pick { flex: 1; flex-direction: column; gap: 0.15rem; min-width: 0; height: 3.25rem; padding: 0; font-size: 0.75rem }
.pick[aria-pressed=true] { background: #fff3d6; box-shadow: inset 0 0 0 2px var(--primary) }
.pick :global(svg) { flex: none; width: 1.4rem; height: 1.4rem }
.locked .pillar, .locked .stepper button { opacity: 0.35 }

.swatch path { stroke-linecap: round; stroke-linejoin: round }
.pillar { fill: var(--stone); stroke: var(--stone-line) }
.rubble rect { fill: #8f9a55 }
.rubble path { fill: #b9ae9e; stroke: #6c6258 }
.water rect { fill: #4ba5b0 }
.water path { fill: none; stroke: #c7ecea; stroke-width: 1.5 }
.paving rect { fill: #e2c99b; stroke: #b5966a }

/* The bench is smaller wherever toolbar.css stacks the toolbar, at 56rem, and on a phone that's on
   its side, at 30rem. Its halves, of 17rem and 18rem, are why it needs two lines in a window of
   up to 39rem. See SMALL WINDOWS in app.css. */
@media (max-width: 56rem), (max-height: 30rem) {
  .sizes { flex: 1 1 17rem; justify-content: space-around }
  .brushes { flex: 1 1 18rem }
  .pick { height: 2.9rem; font-size: 0.7rem }
}

/* The bench is beside the court from 32rem wide and up to 32rem high. Until about 34rem its column
   is squeezed below 20rem, and its brushes have less than their 18rem. See SMALL WINDOWS in app.css. */
@media (max-height: 32rem) and (32rem <= width < 34rem) {
  .stepper { grid-template-columns: auto 1rem auto }
  .pick { flex: auto }
}
