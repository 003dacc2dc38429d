/* The court has at least 200 by 200 pixels, and the page scrolls if the rest doesn't then fit. */
.game {
  display: grid;
  grid-template: auto minmax(200px, 1fr) auto / minmax(0, 1fr);
  min-height: 100dvh;
  max-width: none;
  padding: 0;
  overflow: clip;
  color: var(--ink);
}

.stage { position: relative; margin: 0 0.25rem }

.masthead { z-index: 1; display: flex; align-items: start; gap: 1.5rem; padding: 1rem 1.5rem 0 }
.titles { flex: 1; min-width: 0 }
h1, h2 { width: fit-content }
h1 { margin: 0; font-size: 0.8rem; font-weight: 700; letter-spacing: 0.2em; text-transform: uppercase }
h2 { margin: 0; font: 2rem / 1.2 var(--font-heading); white-space: pre-wrap; overflow-wrap: anywhere }

.score { display: flex; gap: 1.25rem; margin: 0; text-align: center }
.score dt { color: inherit; font-size: 0.7rem; font-weight: 700; letter-spacing: 0.14em; text-transform: uppercase }
.score dd { margin: 0; font: 2rem / 1.2 var(--font-heading); font-variant-numeric: lining-nums tabular-nums }
.score dd.wordy { min-width: 4.75em; font-size: 1.25rem; line-height: 2.4rem; white-space: nowrap }
.ordinal { opacity: 0.6; font-variant-numeric: lining-nums }

@media (max-width: 44rem) {
  .masthead { gap: 0.75rem; padding: 0.75rem 1rem 0 }
  h1 { font-size: 0.65rem; letter-spacing: 0.12em }
  h2, .score dd { font-size: 1.45rem }
  .score dd.wordy { font-size: 1rem; line-height: 1.75rem }
  .score { gap: 0.75rem }
  .score dt { font-size: 0.65rem }
}

/* In a wide window the heading sits on the open sky beside the temple, and the court gets its room.
   It has to be wide enough that the longest name ends short of a tall stack in the west. A
   maker's name for a court may be far longer, so that stays above it. */
@media (min-aspect-ratio: 3 / 2) and (min-width: calc(45rem + 75vh)) {
  .masthead:where(:not(.has-own-name)) { height: 0.75rem; padding-top: 0; translate: 0 1rem; pointer-events: none }
}

/* SMALL WINDOWS

   The toolbar goes beside the court in a window that's wide enough for that and too short to have
   it below. A media query can't use a variable, so this is where its lengths come from, at 16 pixels
   to the rem. The heights were measured with the toolbar below a court of 200 pixels.

   Wide enough
     29rem     The court and its margins take 13.5rem, and a game's column takes 15.5rem.
     32rem     The same, with the 18.5rem to which the workshop's column of 20rem can be squeezed.
   Too short
     25.25rem  The heading, the court and a game's toolbar.
     28rem     The same in the workshop, with the bench on one line.
     32rem     The same with the bench on two lines,
     39rem     as it is up to this width, counting a scroll bar.
     30rem     Or it's a phone on its side, at 3 / 2 or wider, where the court is larger this way.

   So measure again if the heading, the toolbar or the bench changes size. These have to change
   with them, and each says why:
     bench.css    30rem, 32rem both ways, 39rem, and the workshop's column
     board.css    32rem both ways
     victory.css  32rem high, and a game's column
     layout.tests 29rem and 32rem wide, as 464 and 512 pixels */

/* A game. */
@media (min-width: 29rem) and (
  (max-height: 25.25rem)
  or ((max-height: 30rem) and (min-aspect-ratio: 3 / 2))
) {
  :global(body):not(:has(.workshop)) { --toolbar: beside }
}

/* The workshop. */
@media (min-width: 32rem) and (
  (max-height: 28rem)
  or ((max-height: 32rem) and (max-width: 39rem))
  or ((max-height: 30rem) and (min-aspect-ratio: 3 / 2))
) {
  :global(body):has(.workshop) { --toolbar: beside }
}

/* If the toolbar's column has to be scrolled, the court stays in sight. */
@container style(--toolbar: beside) {
  .game { grid-template: auto 1fr / minmax(calc(200px + 1rem), 1fr) minmax(0, 15.5rem) }
  .masthead { grid-column: 2; flex-wrap: wrap; gap: 0.25rem 1rem; height: auto; padding: 0.5rem 0.75rem 0; translate: none }
  .stage { position: sticky; top: 0.5rem; grid-area: 1 / 1 / 3; height: calc(100dvh - 1rem); margin: 0.5rem }
  h1 { font-size: 0.6rem; letter-spacing: 0.1em }
  h2, .score dd { font-size: 1.25rem }
  .score dd.wordy, .has-own-name h2 { font-size: 1.05rem; line-height: 1.2 }
  .titles { flex-basis: 100% }
  .score { align-items: baseline }
  .score div { display: flex; align-items: baseline; gap: 0.4rem }

  .workshop { grid-template-columns: minmax(calc(200px + 1rem), 1fr) minmax(0, 20rem) }
  .workshop .masthead { align-items: end }
  .workshop .titles { flex-basis: 0 }
}
