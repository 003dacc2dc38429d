// Shows a move that has been made. The game never waits for this, so a quick player can move again
// at once, and the drums that were in the air are then simply where they belong.
import ./court { Move }
import ./poses { Flight }
import ./sound

pub var flight: Flight? = none

// The drums have changed places. One move is shown and sounded, and anything else is a jump.
pub fn follow(step: Move?, is_winning: Bool = false) {
  move = step else return settle()
  show(move)
  sound.of_move(move, duration(move))
  if is_winning { sound.of_victory(duration(move)) }
}

// How long a move takes to show, in seconds.
fn duration(move: Move) -> F64 {
  if Window.matches_media("(prefers-reduced-motion: reduce)") { return 0.0 }
  0.55 + 0.1 * F64(move.line.length())
}

action show(move: Move) {
  restart if running

  seconds = duration(move)
  if seconds > 0.0 {
    @flight = Flight { move, progress: 0.0 }
    start = await Window.next_frame()
    loop {
      progress = ((await Window.next_frame()) - start) / 1000.0 / seconds
      if progress >= 1.0 { break }
      @flight = Flight { move, progress }
    }
  }

  @flight = none
}

pub fn settle() {
  show.stop()
  @flight = none
}
