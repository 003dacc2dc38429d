.victory {
  position: absolute;
  inset: auto 0 0.5rem;
  width: fit-content;
  min-width: min(19rem, 100%);
  margin: auto;
  padding: 1rem 1.5rem 1.25rem;
  border-radius: 1rem;
  background: var(--paper);
  box-shadow: 0 0.5rem 1.5rem #0b223a55;
  text-align: center;
}

.award { font-size: 2rem; line-height: 1 }
h3 { margin: 0.25rem 0 0; font: 1.6rem / 1.2 var(--font-heading) }
p { margin: 0.25rem 0 0.9rem }
.next-steps { display: flex; flex-wrap: wrap; justify-content: center; gap: 0.5rem }

/* The court may have only 200 pixels each way. 32rem is the tallest of the small windows. Beside a
   game's column, the court is narrower than this card's 19rem until the window is about 35rem wide.
   See SMALL WINDOWS in app.css. */
@media (max-height: 32rem) and (max-width: 35rem) {
  .victory { padding: 0.5rem 0.25rem }
  .award { font-size: 1.5rem }
  h3 { font-size: 1.15rem }
  p { margin-bottom: 0.5rem }
}

/* It mustn't be delayed, or a key could press a button that has the focus but isn't yet seen. */
@media (prefers-reduced-motion: no-preference) {
  .victory { animation: arrive 0.5s ease-out }
}

@keyframes arrive { from { opacity: 0; translate: 0 1rem } }
