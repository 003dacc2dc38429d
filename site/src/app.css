.game {
  display: grid;
  grid-template: auto minmax(0, 1fr) auto / minmax(0, 1fr);
  height: 100dvh;
  max-width: none;
  padding: 0;
  overflow: clip;
  color: var(--ink);
}

.stage { position: relative; margin: 0 0.25rem }

.masthead { z-index: 1; display: flex; align-items: start; gap: 1.5rem; padding: 1rem 1.5rem 0 }
.titles { flex: 1; min-width: 0 }
h1 { margin: 0; font-size: 0.8rem; font-weight: 700; letter-spacing: 0.2em; text-transform: uppercase }
h2 { margin: 0; font: 2rem / 1.2 var(--font-heading) }

.score { display: flex; gap: 1.25rem; margin: 0; text-align: center }
.score dt { color: inherit; font-size: 0.7rem; font-weight: 700; letter-spacing: 0.14em; text-transform: uppercase }
.score dd { margin: 0; font: 2rem / 1.2 var(--font-heading); font-variant-numeric: lining-nums tabular-nums }
.ordinal { opacity: 0.6; font-variant-numeric: lining-nums }
