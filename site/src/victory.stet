// The card that's shown on the empty floor of a restored court.
import ./commands
import ./levels
import ./play
import ./rating { Par }
import ./saved
import ./stars { Stars }
import ./words

pub view Victory(par: Par) {
  moves = play.game.moves.size
  best = saved.progress.best.get(play.level.id) else moves

  // The key that made the last move may still be down when a button here takes the focus.
  <section
    class="victory"
    aria-label="Result"
    on.keydown={if event.repeat and event.key is " " | "Enter" { event.prevent_default() }}
  >
    <div class="award"><Stars count={rating.stars(moves, par.moves)}/></div>
    <h3>"Restored in {moves.with_noun("move", "moves")}"</h3>
    <p>
      {words.verdict(moves, par)}
      if best < moves { " Your best is {best}." }
    </p>
    <div class="next-steps">
      if moves > par.moves {
        <button on.click={commands.run(:start_over)}>"Try for {words.par_label(par)}"</button>
      }
      if levels.after(play.level.id) is some(next) {
        <button class="primary" autofocus on.click={commands.open(next)}>"Next court"</button>
      } else {
        <button class="primary" autofocus on.click={commands.open_any_quake()}>
          "New earthquake"
        </button>
      }
    </div>
  </section>
}
