// One attempt at a court.
import ./court { Court, Move }

pub type Game {
  pub readonly start: Court,
  pub readonly court: Court,
  pub readonly moves: List<Move>,
}
  // However long the game goes on, no drum is created or lost.
  claim @court.has_same_parts(@start)

pub fn Game.new(start: Court) -> Game { Game { start, court: start, moves: [] } }

pub fn Game.play(edit self, move: Move) {
  claim succeeds == (old @court).allows(move)
  claim if succeeds { @moves == old @moves + [move] } else { identical(self, old self) }
  claim identical(@start, old @start)

  @court.play(move)
  @moves.push(move)
}
