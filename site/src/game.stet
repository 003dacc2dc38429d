// One attempt at a court.
import ./court { Court, Move }

pub type Game {
  pub readonly start: Court,
  pub readonly court: Court,
  pub readonly moves: List<Move>,
}
  // However long the game goes on, no drum is created or lost.
  claim @court.has_same_parts(@start)

pub fn Game.new(start: Court) -> Game { Game { start, court: start, moves: [] } }

pub fn Game.play(edit self, move: Move) {
  claim succeeds == (old @court).allows(move)
  claim if succeeds { @moves == old @moves + [move] } else { identical(self, old self) }
  claim identical(@start, old @start)

  @court.play(move)
  @moves.push(move)
}

// The one move that turns an earlier state of this game into it, if there is one.
pub fn Game.step_from(self, earlier: Game) -> Move? {
  if @moves.last() is some(move) and @moves == earlier.moves + [move] { return move }
  if earlier.moves.last() is some(move) and earlier.moves == @moves + [move] {
    return move.rewound()
  }

  none
}
