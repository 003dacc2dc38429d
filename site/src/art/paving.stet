// The floor of the court: its steps, its tiles and what's on them apart from drums.
import ../camera { Vector, outline }
import ../drums { Stone }
import ../grid { Spot }
import ../notation { Ruin }

pub const step_height = 0.13

pub view Paving(ruin: Ruin) {
  (east, south) = (F64(ruin.files) - 0.5, F64(ruin.rows) - 0.5)

  for step in [2, 1] {
    margin = 0.16 * F64(step) - 0.1
    <Block
      low={Vector { x: -0.5 - margin, y: -0.5 - margin, z: -step_height * F64(step) }}
      high={Vector { x: east + margin, y: south + margin, z: -step_height * F64(step - 1) }}
    />
  }
  for spot in ruin.spots() key (spot.x, spot.y) {
    <g transform={camera.flat_at(camera.center(spot))}>
      match ruin.obstacles.get(spot) {
        some(:water) => <Water ruin={ruin} spot={spot}/>
        some(:rubble) => <rect class="earth" x="-48" y="-48" width="96" height="96" rx="10"/>
        none => if ruin.court.bases.get(spot) is some(stone) {
          <Base stone={stone}/>
        } else {
          <Tile spot={spot}/>
        }
      }
    </g>
  }
  for spot, obstacle in ruin.obstacles key (spot.x, spot.y) {
    if obstacle == :rubble { <Rubble at={camera.center(spot)}/> }
  }
}

// The three faces of a box that show, given two opposite corners.
pub view Block(low: Vector, high: Vector) {
  <g class="block">
    <path
      class="south"
      d={outline([
        Vector { ..low, y: high.y },
        Vector { ..high, z: low.z },
        high,
        Vector { ..high, x: low.x },
      ])}
    />
    <path
      class="east"
      d={outline([
        Vector { ..high, z: low.z },
        Vector { ..low, x: high.x },
        Vector { ..high, y: low.y },
        high,
      ])}
    />
    <path
      class="upper"
      d={outline([
        Vector { ..low, z: high.z },
        Vector { ..high, y: low.y },
        high,
        Vector { ..high, x: low.x },
      ])}
    />
  </g>
}

// Tiles are weathered in a few ways, which are scattered so that no pattern shows.
view Tile(spot: Spot) {
  wear = (spot.x * 7 + spot.y * 13 + spot.x * spot.y * 5) % 11

  <rect
    class="tile"
    class.pale={(spot.x + spot.y) % 2 == 0}
    x="-48"
    y="-48"
    width="96"
    height="96"
    rx="5"
  />
  <g transform="rotate({(spot.x + spot.y * 3) % 4 * 90})">
    match wear {
      0 | 6 => <path class="crack" d="M -48 -12 l 17 6 l 7 -9 l 15 4 m -22 5 l 3 13"/>
      2 => <path class="crack" d="M 22 48 l 5 -14 l 11 -3 l 10 -12"/>
      3 | 9 => <path class="moss" d="M -50 -50 h 30 q -2 9 -13 8 q -2 13 -11 12 q 0 8 -6 9 Z"/>
      else => {}
    }
  </g>
}

pub view Base(stone: Stone) {
  <g class="base stone-{stone.name}">
    <rect class="plinth" x="-48" y="-48" width="96" height="96" rx="5"/>
    <rect class="fret" x="-42" y="-42" width="84" height="84"/>
    <circle class="seat" r="34"/>
    <circle class="carving" r="24"/>
    <circle class="socket" r="4.5"/>
  </g>
}

// A pool shows its far walls, except where more water adjoins it.
view Water(ruin: Ruin, spot: Spot) {
  <rect class="water" x="-50.5" y="-50.5" width="101" height="101"/>
  if ruin.obstacles.get(spot.step(:north)) != :water {
    <rect class="bank" x="-50" y="-50" width="100" height="15"/>
  }
  if ruin.obstacles.get(spot.step(:west)) != :water {
    <rect class="bank" x="-50" y="-50" width="7" height="100"/>
  }
  <path class="ripple" d="M -26 -6 q 8 -7 16 -6 t 16 -7 M -2 32 q 8 -7 16 -6 t 16 -7"/>
  if (spot.x + spot.y) % 2 == 0 {
    <path class="lily" d="M 22 -8 l 11 -6 a 13 13 0 1 0 1 10 Z"/>
  }
}

// Rubble is kept low, so that it never stands in front of a drum.
view Rubble(at: Vector) {
  <g class="rubble" transform={camera.standing_at(at)}>
    <ellipse class="bush" cx="20" cy="-8" rx="19" ry="13"/>
    <path class="lit" d="M -36 2 l 5 -20 l 20 -10 l 21 9 l 5 21 l -24 12 Z"/>
    <path class="unlit" d="M -9 10 l -2 -24 l 21 -9 l 5 21 Z"/>
    <path class="lit" d="M 4 16 l 4 -15 l 15 -5 l 13 9 l 1 11 l -17 7 Z"/>
    <path class="unlit" d="M 20 23 l 1 -15 l 15 -3 l 1 11 Z"/>
    <path class="lit" d="M -31 15 l 4 -8 l 10 1 l 3 8 l -9 4 Z"/>
  </g>
}
