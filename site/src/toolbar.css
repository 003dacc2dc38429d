.toolbar {
  z-index: 1;
  display: flex;
  flex-wrap: wrap;
  align-items: center;
  gap: 0.5rem 1rem;
  justify-self: center;
  width: min(68rem, 100% - 1rem);
  min-height: 4.25rem;
  margin: 0.5rem 0 1rem;
  padding: 0.5rem 0.75rem 0.5rem 1.25rem;
  border-radius: 1rem;
  background: var(--paper);
  box-shadow: 0 0.5rem 1.5rem #0b223a55;
}

.remark { flex: 1; margin: 0; font: 1.1rem / 1.3 var(--font-heading) }
.remark.refusal { color: #a8190f }

.tools { display: flex; gap: 0.125rem }

.tools button {
  flex-direction: column;
  gap: 0.15rem;
  min-width: 3.5rem;
  height: 3.25rem;
  padding: 0 0.4rem;
  font-size: 0.75rem;
}

.tools :global(svg) { width: 1.25rem; height: 1.25rem }

/* The remark goes above the buttons. bench.css changes at the same width, and the heights under
   SMALL WINDOWS in app.css were measured with these sizes. */
@media (max-width: 56rem) {
  .toolbar { flex-flow: column; align-items: stretch; gap: 0.25rem; margin-bottom: 0.5rem; padding: 0.5rem }

  /* The height is fixed so that the court doesn't shift under a finger when the words change. */
  .remark { display: grid; flex: none; place-content: center; height: 3.9em; font-size: 1rem; text-align: center }
  .tools { justify-content: space-evenly; gap: 0 }
  .tools button { flex: auto; min-width: 0; padding: 0; font-size: 0.7rem }
}

@media (min-width: 36rem) and (max-width: 56rem) {
  .remark { height: 2.6em }
}

@container style(--toolbar: beside) {
  .toolbar { flex-flow: column; align-items: stretch; align-self: end; gap: 0.25rem; margin: 0 0 0.5rem; padding: 0.5rem }
  .remark { height: auto; font-size: 0.95rem; text-align: center }
  .tools { display: grid; grid-template-columns: repeat(4, 1fr); gap: 0 }
  .tools button { min-width: 0; padding: 0; font-size: 0.7rem }

  .has-bench .remark { display: grid; flex: none; place-content: center; height: 3.9em }
  .has-bench .tools { display: flex }
  .has-bench .tools button { flex: auto }
}
