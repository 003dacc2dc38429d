// Where each drum is drawn.
import ./camera { Frame, Vector }
import ./court { Court }
import ./drums { Drum }
import ./notation { Ruin }

pub const drum_height = 0.43

// `at` is the middle of the drum's underside, and `axis` points from there through its top.
pub data Pose { drum: Drum, at: Vector, axis: Vector = Vector { x: 0.0, y: 0.0, z: 1.0 } }

// Every drum at rest, from the farthest to the nearest.
pub fn at_rest(court: Court) -> List<Pose> {
  var poses = List<Pose>()
  for spot, stack in court.stacks {
    for level, drum in stack {
      poses.push(Pose { drum, at: camera.center(spot, z: F64(level) * drum_height) })
    }
  }

  poses.sorted_by(pose => camera.nearness(pose.at))
}

// The height of the finished columns, on which the roof rests.
pub fn eaves_height(court: Court) -> F64 {
  F64(court.stacks.values().sum(stack => stack.size)) / F64(court.bases.size) * drum_height
}

// Takes in the paving and its steps, and leaves room for the roof.
pub fn frame_of(ruin: Ruin) -> Frame {
  (east, south) = (F64(ruin.files) - 0.3, F64(ruin.rows) - 0.3)
  first_base = ruin.court.bases.keys().map(spot => spot.x).min() else 0
  camera.frame_around([
    Vector { x: -0.7, y: south },
    Vector { x: east, y: -0.7 },
    Vector { x: east, y: south, z: -0.3 },
    Vector { x: -0.5, y: -0.5, z: 1.5 },
    Vector { x: F64(first_base), y: -0.5, z: eaves_height(ruin.court) + 1.0 },
  ])
}
