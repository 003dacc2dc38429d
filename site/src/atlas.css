h3 { margin: 0.9rem 0 0.4rem; font-size: 0.75rem; letter-spacing: 0.14em; text-transform: uppercase }

.courts { display: grid; grid-template-columns: repeat(6, minmax(0, 1fr)); gap: 0.5rem; outline: none }
.quakes { display: grid; grid-template-columns: repeat(auto-fit, minmax(15rem, 1fr)); gap: 0.5rem }

.court, .offer { height: auto; padding: 0.5rem 0.25rem; border: var(--paper-line); border-radius: 0.6rem; background: #fffdf8; white-space: normal }
.court:hover, .offer:hover { background: #fff3d6 }
.court[aria-current] { border-color: var(--primary); box-shadow: inset 0 0 0 1px var(--primary) }

.court { display: flex; flex-direction: column; align-items: center; justify-content: start; gap: 0.15rem; text-align: center }
.court .name { flex: 1 }
.name { font: 0.95rem / 1.15 var(--font-heading) }
small { color: #6b5f5a; font-size: 0.75rem }

.make { width: 100%; margin-bottom: 0.5rem }
.made { display: grid; grid-template: 1fr auto / minmax(0, 1fr); gap: 0.15rem }
.made .name { max-width: 100%; white-space: pre-wrap; overflow-wrap: anywhere }

/* A wide button that leads to a court with no card: an earthquake, or one that's yet to be made. */
.offer { display: grid; grid-template-columns: auto 1fr; gap: 0.1rem 0.75rem; padding: 0.6rem 0.9rem; text-align: start }
.offer .name { font-size: 1.1rem }
.offer :global(svg) { grid-row: span 2; align-self: center; width: 1.75rem; height: 1.75rem; color: var(--primary) }

@media (max-width: 44rem) {
  .courts { grid-template-columns: repeat(3, minmax(0, 1fr)) }
}
