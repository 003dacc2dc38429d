// Chooses the way that a hint follows. A way is a list of moves that restores the temple.
import ./court { Court, Move, goes_on, restores }
import ./drums { Drum }
import ./game { Game }

// `solution` is a way from the game's start, and `found` is what the search found, if anything.
// Without that, the player is led back through their own moves, and then along the solution.
pub fn choose(game: Game, solution: [Move], found: List<Move>?) -> List<Move> {
  claim if restores(game.start, solution) { restores(game.court, result) }
  claim result.size <= solution.size + game.moves.size
  claim if found is some(way) and restores(game.court, way) { result.size <= way.size }

  var best = game.moves.reversed().map(move => move.rewound()) + solution
  way = found else without_circles(game.court, best)
  if way.size <= best.size and does_restore(game.court, way) { best = way }
  best
}

// Leaves out each stretch of a way that ends with the drums just where it began.
fn without_circles(start: Court, way: [Move]) -> List<Move> {
  var court = start, arrangements: List<List<List<Drum>>> = [start.stacks.values()]
  for move in way {
    court.play(move) catch _ { panic("the rules refuse a move of a known way") }
    arrangements.push(court.stacks.values())
  }

  var last_visit = Map<List<List<Drum>>, Int>()
  for index, arrangement in arrangements { last_visit[arrangement] = index }

  var kept = List<Move>(), at = last_visit[arrangements[0]]
  while at < way.size {
    kept.push(way[at])
    at = last_visit[arrangements[at + 1]]
  }

  kept
}

fn does_restore(start: Court, way: [Move]) -> Bool {
  claim result == restores(start, way)

  var court = start
  for done, move in way {
    invariant restores(court, way[done..]) == restores(start, way)

    spec before = court
    court.play(move) catch _ { return false }
    proof goes_on(before, move, court, way[done + 1..])
    prove way[done..] == [move] + way[done + 1..]
  }

  court.is_restored()
}
