// One attempt at a court.
import ./court { Court, Move, goes_back, restores }

pub type Game {
  pub readonly start: Court,
  pub readonly court: Court,
  pub readonly moves: List<Move>,
}
  // However long the game goes on, no drum is created or lost.
  claim @court.has_same_parts(@start)
  // The drums are just where the moves that were counted have put them.
  claim identical(reached(@start, @moves), some(@court))
  claim every move in @moves {
    @start.stacks.has(move.line.foot) and @start.stacks.has(move.line.tip)
  }
  // A player can always get home by retracing their steps.
  claim retraces(@start, @moves, @court)

pub fn Game.new(start: Court) -> Game {
  claim identical(result.start, start)
    and identical(result.court, start)
    and result.moves.is_empty()

  Game { start, court: start, moves: [] }
}

pub fn Game.play(edit self, move: Move) {
  claim never panics
  claim succeeds == (old @court).allows(move)
  claim if succeeds { @moves == old @moves + [move] } else { identical(self, old self) }
  claim if succeeds { @court.follows(old @court, move) }
  claim identical(@start, old @start)

  @court.play(move)
  @moves.push(move)
  prove @start.stacks.has(move.line.at(move.line.length() - 1))
  proof can_be_retraced(@start, old @moves, old @court, move, @court)
}

proof fn can_be_retraced(start: Court, moves: [Move], before: Court, move: Move, after: Court) {
  require before.allows(move) and after.follows(before, move)
  require retraces(start, moves, before)
  claim retraces(start, moves + [move], after)

  prove rewinding(moves + [move]) == [move.rewound()] + rewinding(moves)
  prove every way: List<Move> {
    if restores(start, way) { restores(after, rewinding(moves + [move]) + way) }
  } by {
    if restores(start, way) { goes_back(before, move, after, rewinding(moves) + way) }
  }
}

// Makes these moves in turn, and stops at the first that the rules refuse.
pub fn Game.replay(start: Court, moves: [Move]) -> Game {
  claim identical(result.start, start) and result.moves.is_prefix_of(moves)
  claim if reached(start, moves) is not none { result.moves == moves }
  claim if moves.get(result.moves.size) is some(next) { not result.court.allows(next) }

  var game = Game(start)
  for done, move in moves {
    invariant identical(game.start, start) and game.moves == moves[..done]

    game.play(move) catch _ { break }
  }

  game
}

// The one move that turns an earlier state of this game into it, if there is one.
pub fn Game.step_from(self, earlier: Game) -> Move? {
  if @moves.last() is some(move) and @moves == earlier.moves + [move] { return move }
  if earlier.moves.last() is some(move) and earlier.moves == @moves + [move] {
    return move.rewound()
  }

  none
}

// The court after each of these moves in turn, or none if the rules refuse one of them.
pub spec fn reached(start: Court, moves: [Move]) -> Court? {
  move = moves.last() else return start
  before = try reached(start, moves[..moves.size - 1])
  if before.allows(move) { before.after(move) } else { none }
}

// These moves with time running the other way, so the last one is taken back first.
pub spec fn rewinding(moves: [Move]) -> [Move] { moves.reversed().map(move => move.rewound()) }

// Any way that restores the temple from `start` does so from `court`, once the moves are rewound.
pub spec fn retraces(start: Court, moves: [Move], court: Court) -> Bool {
  every way: List<Move> {
    if restores(start, way) { restores(court, rewinding(moves) + way) }
  }
}
