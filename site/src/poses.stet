// Where each drum is drawn.
import math { pi }
import ./camera { Frame, Vector }
import ./court { Court, Move }
import ./drums { Drum }
import ./grid { Line }
import ./notation { Ruin }

pub const drum_height = 0.43

// `at` is the middle of the drum's underside, and `axis` points from there through its top.
pub data Pose { drum: Drum, at: Vector, axis: Vector = Vector { x: 0.0, y: 0.0, z: 1.0 } }

// Every drum at rest, from the farthest to the nearest.
pub fn at_rest(court: Court) -> List<Pose> {
  var poses = List<Pose>()
  for spot, stack in court.stacks {
    for level, drum in stack {
      poses.push(Pose { drum, at: camera.center(spot, z: F64(level) * drum_height) })
    }
  }

  poses.sorted_by(pose => camera.nearness(pose.at))
}

// From the fourth drum up, a stack stands right in front of the tile that's one to the west and two
// to the north. Such a drum is drawn sheer while there's something there to see.
pub fn hides_a_drum(court: Court, pose: Pose) -> Bool {
  pose.at.z > 2.5 * drum_height and any spot, stack in court.stacks {
    F64(spot.x + 1) == pose.at.x and F64(spot.y + 2) == pose.at.y and not stack.is_empty()
  }
}

// A move that's being shown. `progress` goes from 0 to 1.
pub data Flight { move: Move, progress: F64 }

// The part of a fall that's over when the drums hit the ground. In the rest, they bounce.
pub const impact = 0.7

// How far on the fall is. A rise is the very same film, run backward.
pub fn Flight.time(self) -> F64 {
  if @move.motion == :fall { @progress } else { 1.0 - @progress }
}

// Every drum, part of the way through the move that left the court as it is.
pub fn in_flight(court: Court, flight: Flight) -> List<Pose> {
  line = flight.move.line
  standing = if flight.move.motion == :fall { court.after(flight.move.rewound()) } else { court }
  column = standing.stack(line.foot)
  at_rest(standing)
    .map(pose => match column.find(pose.drum) {
      some(level) if level > 0 => falling(pose.drum, line, F64(level), flight.time())
      else => pose
    })
    .sorted_by(pose => camera.nearness(pose.at))
}

// The column swings about its foot, and comes apart as it gathers speed. Each drum rights itself
// just before it lands.
fn falling(drum: Drum, line: Line, level: F64, time: F64) -> Pose {
  swing = min(time / impact, 1.0).pow(2.2)
  angle = swing * pi / 2.0
  reach = level * (drum_height + (1.0 - drum_height) * swing * swing)
  tilt = angle * (1.0 - swing.pow(5.0))
  bounce = (max(time - impact, 0.0) / (1.0 - impact) * pi).sin() * (0.04 + 0.03 * level)

  foot = camera.center(line.foot)
  (dx, dy) = (F64(line.direction().dx), F64(line.direction().dy))
  Pose {
    drum,
    at: Vector {
      x: foot.x + dx * reach * angle.sin(),
      y: foot.y + dy * reach * angle.sin(),
      z: reach * angle.cos() + bounce,
    },
    axis: Vector { x: dx * tilt.sin(), y: dy * tilt.sin(), z: tilt.cos() },
  }
}

fn drum_count(court: Court) -> Int { court.stacks.values().sum(stack => stack.size) }

// The height of the finished columns, on which the roof rests.
pub fn eaves_height(court: Court) -> F64 {
  F64(drum_count(court)) / F64(court.bases.size) * drum_height
}

// Takes in the paving and its steps, and leaves room for the roof and for any stack.
pub fn frame_of(ruin: Ruin) -> Frame {
  (east, south) = (F64(ruin.files) - 0.3, F64(ruin.rows) - 0.3)
  headroom = if ruin.court.bases.size == 1 { 1.45 } else { 1.0 }
  first_base = ruin.court.bases.keys().map(spot => spot.x).min() else 0

  // No stack is taller than the longest line, and none is drawn higher than one on a1.
  tallest = min(max(ruin.files, ruin.rows), drum_count(ruin.court))
  camera.frame_around([
    Vector { x: -0.35, y: -0.35, z: F64(tallest) * drum_height },
    Vector { x: -0.7, y: south },
    Vector { x: east, y: -0.7 },
    Vector { x: east, y: south, z: -0.3 },
    Vector { x: -0.5, y: -0.5, z: 1.5 },
    Vector { x: F64(first_base), y: -0.5, z: eaves_height(ruin.court) + headroom },
  ])
}
