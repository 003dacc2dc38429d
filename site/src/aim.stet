// Works out which move the player means. There's one gesture: take hold of a top drum, and say
// where it should go. The top of a stack goes outward as it falls, and the far end of a line comes
// back as it rises.
import ./camera { Point }
import ./court { Court, Move }
import ./grid { Direction, Line, Spot, line_between }
import ./notation { Ruin }
import ./poses { drum_height }

// The move may still be refused. It's none unless `toward` is in line with a drum on `held`.
pub fn intended(court: Court, held: Spot, toward: Spot) -> Move? {
  claim if result is some(move) { move.grip() == held }

  direction = (try line_between(held, toward)).direction()
  match court.height(held) {
    0 => none
    1 => Move { motion: :rise, line: Line { foot: toward, tip: held } }
    height => Move {
      motion: :fall,
      line: Line { foot: held, tip: held.step(direction, height - 1) },
    }
  }
}

// No move that the rules allow is out of the player's reach.
pub proof fn any_move_can_be_meant(court: Court, move: Move) {
  require court.allows(move)
  claim intended(court, move.grip(), move.landing()) == move
}

// Every move that can be made by taking hold of a tile.
pub fn choices(ruin: Ruin, court: Court, held: Spot) -> List<Move> {
  ruin.spots().filter_map(spot => {
    move = try intended(court, held, spot)
    if move.landing() == spot and court.refusal(move) is none { move } else { none }
  })
}

// A shorter drag than this, in the picture's units, is a shaky click or a change of mind.
const least_drag = 30.0

const arrowhead_reach = 20.0

// The move that's meant by dragging whatever is on `held` from one point to another.
pub fn dragged(ruin: Ruin, court: Court, held: Spot, from: Point, to: Point) -> Move? {
  if from.distance_to(to) < least_drag { return none }
  toward = if court.height(held) > 1 {
    held.step(fall_direction(held, court.height(held), from, to))
  } else {
    try rise_foot(ruin, court, held, to)
  }

  intended(court, held, toward)
}

// A stack falls the way that it's pushed. But one that's held by its top is far above the ground,
// so a pointer that's on the place where the top would land counts for more.
fn fall_direction(held: Spot, height: Int, from: Point, to: Point) -> Direction {
  for direction in Direction.all {
    landing = camera.project(camera.center(held.step(direction, height - 1)))
    if landing.distance_to(to) < least_drag { return direction }
  }

  push = camera.ground_at(Point { x: to.x - from.x, y: to.y - from.y })
  if push.x.abs() > push.y.abs() {
    if push.x > 0.0 { :east } else { :west }
  } else {
    if push.y > 0.0 { :south } else { :north }
  }
}

// A line rises on the tile that's nearest the pointer, unless the pointer has followed the arrow up
// to where the top of the new stack would be.
fn rise_foot(ruin: Ruin, court: Court, held: Spot, pointer: Point) -> Spot? {
  for move in choices(ruin, court, held) {
    top = camera.center(move.line.foot, z: F64(move.line.length()) * drum_height)
    if camera.project(top).distance_to(pointer) < arrowhead_reach { return move.line.foot }
  }

  ruin.spots()
    .filter(spot => spot.x == held.x or spot.y == held.y)
    .min_by(spot => camera.project(camera.center(spot, z: drum_height / 2.0)).distance_to(pointer))
}
