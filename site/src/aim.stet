// Works out which move the player means. There's one gesture: take hold of a top drum, and say
// where it should go. The top of a stack goes outward as it falls, and the far end of a line comes
// back as it rises.
import ./camera { Point, Vector }
import ./court { Court, Move }
import ./grid { Direction, Line, Spot, line_between }
import ./notation { Ruin }
import ./poses { drum_height }

// The move may still be refused. It's none unless `toward` is in line with a drum on `held`.
pub fn intended(court: Court, held: Spot, toward: Spot) -> Move? {
  claim if result is some(move) { move.grip() == held }

  direction = (try line_between(held, toward)).direction()
  match court.height(held) {
    0 => none
    1 => Move { motion: :rise, line: Line { foot: toward, tip: held } }
    height => Move {
      motion: :fall,
      line: Line { foot: held, tip: held.step(direction, height - 1) },
    }
  }
}

// No move that the rules allow is out of the player's reach.
pub proof fn any_move_can_be_meant(court: Court, move: Move) {
  require court.allows(move)
  claim intended(court, move.grip(), move.landing()) == move
}

// Every move that can be made by taking hold of a tile.
pub fn choices(ruin: Ruin, court: Court, held: Spot) -> List<Move> {
  ruin.spots().filter_map(spot => {
    move = try intended(court, held, spot)
    if move.landing() == spot and court.refusal(move) is none { move } else { none }
  })
}

// A shorter drag than this, in the picture's units, is a shaky click or a change of mind.
const least_drag = 30.0

const arrowhead_reach = 20.0

// The move that's meant by dragging whatever is on `held` from one point to another.
pub fn dragged(ruin: Ruin, court: Court, held: Spot, from: Point, to: Point) -> Move? {
  if from.distance_to(to) < least_drag { return none }
  toward = if court.height(held) > 1 {
    held.step(fall_direction(choices(ruin, court, held), from, to))
  } else {
    try rise_foot(ruin, court, held, to)
  }

  intended(court, held, toward)
}

// A stack falls the way that it's pushed. But its top is far above the ground, so carrying that
// toward a badge looks like a push some other way. A drag that ends on a badge means that fall, and
// any other is taken for the push or the carry that it strays from least.
fn fall_direction(falls: [Move], from: Point, to: Point) -> Direction {
  for move in falls {
    if badge_of(move).distance_to(to) < least_drag { return move.line.direction() }
  }

  drag = over_ground(from, to)
  strays = falls.map(move => (move, stray(drag, over_ground(from, badge_of(move)))))
  if strays.min_by(((_, distance)) => distance) is some((move, distance))
      and distance < min(drag.x.abs(), drag.y.abs()) {
    move.line.direction()
  } else if drag.x.abs() > drag.y.abs() {
    if drag.x > 0.0 { :east } else { :west }
  } else {
    if drag.y > 0.0 { :south } else { :north }
  }
}

fn badge_of(fall: Move) -> Point { camera.project(camera.center(fall.landing())) }

// The way from one point to another, as if both were on the ground.
fn over_ground(from: Point, to: Point) -> Vector {
  camera.ground_at(Point { x: to.x - from.x, y: to.y - from.y })
}

// How far a drag ends from a straight path that starts where it did.
fn stray(drag: Vector, path: Vector) -> F64 {
  (along, length) = (drag.x * path.x + drag.y * path.y, path.x.hypot(path.y))
  if along <= 0.0 { return drag.x.hypot(drag.y) }
  part = min(along / (length * length), 1.0)
  (drag.x - part * path.x).hypot(drag.y - part * path.y)
}

// A line rises on the drum that's under the pointer, or the front one if there are two. Failing
// that, the pointer may have followed an arrow up to where the top of the new stack would be, and
// otherwise it means the nearest tile.
fn rise_foot(ruin: Ruin, court: Court, held: Spot, pointer: Point) -> Spot? {
  in_line = ruin.spots().filter(spot => spot.x == held.x or spot.y == held.y)
  touched = in_line.last_where(spot => court.height(spot) == 1 and is_on_drum(spot, pointer))
  if touched is not none { return touched }

  for move in choices(ruin, court, held) {
    top = camera.center(move.line.foot, z: F64(move.line.length()) * drum_height)
    if camera.project(top).distance_to(pointer) < arrowhead_reach { return move.line.foot }
  }

  in_line.min_by(spot => {
    camera.project(camera.center(spot, z: drum_height / 2.0)).distance_to(pointer)
  })
}

// To a pointer, every drum has ends that are ellipses with these radii.
pub const drum_rx = 35.0
pub const drum_ry = 22.0

fn is_on_drum(spot: Spot, pointer: Point) -> Bool {
  bottom = camera.project(camera.center(spot))
  top = camera.project(camera.center(spot, z: drum_height))
  past_end = pointer.y - pointer.y.clamp(top.y, bottom.y)
  ((pointer.x - bottom.x) / drum_rx).hypot(past_end / drum_ry) <= 1.0
}
