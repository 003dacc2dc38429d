.game {
  display: grid;
  grid-template: auto minmax(0, 1fr) auto / minmax(0, 1fr);
  height: 100dvh;
  max-width: none;
  padding: 0;
  overflow: clip;
  color: var(--ink);
}

.stage { position: relative; margin: 0 0.25rem }

.masthead { z-index: 1; display: flex; align-items: start; gap: 1.5rem; padding: 1rem 1.5rem 0 }
.titles { flex: 1; min-width: 0 }
h1 { margin: 0; font-size: 0.8rem; font-weight: 700; letter-spacing: 0.2em; text-transform: uppercase }
h2 { margin: 0; font: 2rem / 1.2 var(--font-heading) }

.score { display: flex; gap: 1.25rem; margin: 0; text-align: center }
.score dt { color: inherit; font-size: 0.7rem; font-weight: 700; letter-spacing: 0.14em; text-transform: uppercase }
.score dd { margin: 0; font: 2rem / 1.2 var(--font-heading); font-variant-numeric: lining-nums tabular-nums }

.console {
  z-index: 1;
  display: flex;
  align-items: center;
  gap: 0.5rem 1rem;
  justify-self: center;
  width: min(60rem, 100% - 1rem);
  min-height: 4.25rem;
  margin: 0.5rem 0 1rem;
  padding: 0.5rem 0.75rem 0.5rem 1.25rem;
  border-radius: 1rem;
  background: var(--paper);
  box-shadow: 0 0.5rem 1.5rem #0b223a55;
}

.remark { flex: 1; margin: 0; font: 1.1rem / 1.3 var(--font-heading) }
.remark.refusal { color: #a8190f }
