// Chooses the way that a hint follows. A way is a list of moves that restores the temple.
import ./circles
import ./court { Court, Move, goes_on, goes_on_wherever_paved, restores, restores_wherever_paved }
import ./game { Game }

// `solution` is a way from the game's start, and `found` is what the search found, if anything.
// Without that, the player is led back through their own moves, and then along the solution.
//
// A search may give up even on a way that it has found before, so the last hint's way is tried too.
pub fn choose(game: Game, solution: [Move], hinted: [Move], found: List<Move>?) -> List<Move> {
  claim if restores(game.start, solution) { restores(game.court, result) }
  claim result.size <= solution.size + game.moves.size
  claim if found is some(way) and restores(game.court, way) { result.size <= way.size }

  // With nothing else to go by, the way keeps to lines that the player has used.
  claim if solution.is_empty() and hinted.is_empty() and found is none {
    every move in result {
      any made in game.moves { made.line == move.line }
    }
  }

  claim if solution.is_empty() and game.start.is_restored() {
    restores_wherever_paved(game.court, result)
  }

  // Asking twice never makes the way longer, and making the hinted move always makes it shorter.
  claim if restores(game.court, hinted) { result.size <= hinted.size }
  claim every before: Court {
    if hinted.first() is some(move)
        and restores(before, hinted)
        and game.court.follows(before, move) {
      result.size < hinted.size
    }
  }

  var best = game.moves.reversed().map(move => move.rewound()) + solution
  proposed = found else circles.leave_out(game.court, best) else panic("no tile is avoided")
  prefer(edit best, hinted, game.court)
  if not hinted.is_empty() { prefer(edit best, hinted[1..], game.court) }
  prefer(edit best, proposed, game.court)
  best
}

fn prefer(edit best: List<Move>, way: [Move], court: Court) {
  if way.size <= best.size and does_restore(court, way) { best = way }
}

pub fn does_restore(start: Court, way: [Move]) -> Bool {
  claim result == restores(start, way)
  claim if result { restores_wherever_paved(start, way) }

  var court = start
  for done, move in way {
    // What's left of the way has to do the rest.
    invariant restores(court, way[done..]) == restores(start, way)
    invariant if restores_wherever_paved(court, way[done..]) { restores_wherever_paved(start, way) }

    spec before = court
    court.play(move) catch _ { return false }
    proof goes_on(before, move, court, way[done + 1..])
    proof goes_on_wherever_paved(before, move, court, way[done + 1..])
  }

  court.is_restored()
}
