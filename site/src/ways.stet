// Chooses the way that a hint follows. No address, par or score depends on it.
import ./circles
import ./court { Court, Move, does_restore, restores, run_backward }
import ./game { Game }

// `solution` is a way from the game's start, and `found` is what the search found, if anything.
// Without that, the player is led back through their own moves, and then along the solution.
//
// A search may give up even on a way that it has found before, so the last hint's way is tried too.
pub fn choose(game: Game, solution: [Move], hinted: [Move], found: List<Move>?) -> List<Move> {
  claim if restores(game.start, solution) { restores(game.court, result) }
  claim result.size <= solution.size + game.moves.size
  claim if found is some(way) and restores(game.court, way) { result.size <= way.size }

  // Asking twice never makes the way longer, and making the hinted move always makes it shorter.
  claim if restores(game.court, hinted) { result.size <= hinted.size }
  claim every before: Court {
    if hinted.first() is some(move)
        and restores(before, hinted)
        and game.court.follows(before, move) {
      result.size < hinted.size
    }
  }

  var best = run_backward(game.moves) + solution
  proposed = found else circles.without_circles(game.court, best)
  prefer(edit best, hinted, game.court)
  if not hinted.is_empty() { prefer(edit best, hinted[1..], game.court) }
  prefer(edit best, proposed, game.court)
  best
}

fn prefer(edit best: List<Move>, way: [Move], court: Court) {
  if way.size <= best.size and does_restore(court, way) { best = way }
}
