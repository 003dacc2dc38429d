// Works out which move the player means. There's one gesture: take hold of a top drum, and say
// where it should go. The top of a stack goes outward as it falls, and the far end of a line comes
// back as it rises.
import ./court { Court, Move }
import ./grid { Direction, Line, Spot, line_between }
import ./notation { Ruin }

// The move may still be refused. It's none unless `toward` is in line with a drum on `held`.
pub fn intended(court: Court, held: Spot, toward: Spot) -> Move? {
  line = try line_between(toward, held)
  match court.height(held) {
    0 => none
    1 => Move { motion: :rise, line }
    else => {
      direction = try Direction.all.first_where(way => held.step(way, line.length() - 1) == toward)
      Move {
        motion: :fall,
        line: Line { foot: held, tip: held.step(direction, court.height(held) - 1) },
      }
    }
  }
}

// Every move that can be made by taking hold of a tile.
pub fn choices(ruin: Ruin, court: Court, held: Spot) -> List<Move> {
  ruin.spots().filter_map(spot => {
    move = try intended(court, held, spot)
    if move.landing() == spot and court.refusal(move) is none { move } else { none }
  })
}
