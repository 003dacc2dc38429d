// The sky, the sea and the island. They're drawn in the court's own frame and run far past its
// edges, so the horizon stays just behind the temple in a window of any shape.
import math { tau }
import ../camera { Vector, outline }
import ../notation { Ruin }
import ../poses
import ./paving { step_height }

const horizon = -92.0
const ground_level: F64 = -2.0 * step_height
const sea_level = -1.0

pub view Scenery(ruin: Ruin) {
  frame = poses.frame_of(ruin)

  <svg class="scenery" viewBox={frame.view_box()} aria-hidden="true">
    <Sky left={frame.left} right={frame.left + frame.width}/>
    <Sea middle={frame.left + frame.width / 2.0}/>
    <Boat x={frame.left + frame.width + 70.0}/>
    <Island ruin={ruin}/>
    <Plants ruin={ruin}/>
  </svg>
}

view Sky(left: F64, right: F64) {
  <linearGradient
    id="sky"
    gradientUnits="userSpaceOnUse"
    x1="0"
    x2="0"
    y1={horizon - 380.0}
    y2={horizon}
  >
    <stop offset="0" class="sky-high"/>
    <stop offset="1" class="sky-low"/>
  </linearGradient>
  <rect fill="url(#sky)" x="-5000" y={horizon - 4000.0} width="10000" height="4001"/>
  <g transform="translate({left + 40.0} {horizon})">
    <g class="sun">
      <circle r="88" opacity="0.16"/>
      <circle r="60" opacity="0.25"/>
      <circle r="36"/>
    </g>
    <path class="far-hills" d="M -900 0 l 170 -52 l 70 16 l 110 -44 l 130 46 l 80 -10 l 150 44 Z"/>
    <path class="near-hills" d="M -460 0 l 110 -30 l 60 10 l 70 -16 l 130 36 Z"/>
    <Cloud x={-130.0} y={-42.0}/>
  </g>
  <g transform="translate({right} {horizon})">
    <path
      class="far-hills"
      d="M -280 0 l 120 -34 l 50 8 l 110 -58 l 60 26 l 50 -10 l 140 44 l 190 -30 l 260 54 Z"
    />
    <path class="near-hills" d="M -60 0 l 110 -28 l 60 8 l 90 -22 l 220 42 Z"/>
    <Cloud x={-110.0} y={-88.0}/>
    <Cloud x={130.0} y={-30.0}/>
  </g>
}

view Cloud(x: F64, y: F64) {
  <path
    class="cloud"
    transform="translate({x} {y})"
    d="M -70 0 a 7 7 0 0 1 0 -14 h 22 a 20 20 0 0 1 36 -10 a 17 17 0 0 1 28 10 h 52 a 7 7 0 0 1 0 14 Z"
  />
}

view Sea(middle: F64) {
  <linearGradient
    id="sea"
    gradientUnits="userSpaceOnUse"
    x1="0"
    x2="0"
    y1={horizon}
    y2={horizon + 620.0}
  >
    <stop offset="0" class="sea-far"/>
    <stop offset="0.25" class="sea-middle"/>
    <stop offset="1" class="sea-near"/>
  </linearGradient>
  <rect fill="url(#sea)" x="-5000" y={horizon} width="10000" height="4000"/>
  <path class="waves" d={List.filled_by(110, i => wave(i, middle)).join(" ")}/>
}

view Boat(x: F64) {
  <g transform="translate({x} {horizon + 56.0})">
    <path class="hull" d="M -20 0 h 40 l -7 7 h -27 Z"/>
    <path class="sail" d="M 1 -2 v -34 q 16 16 17 34 Z M -2 -2 v -26 l -14 26 Z"/>
  </g>
}

// Waves are longer and farther apart as they come nearer.
fn wave(index: Int, middle: F64) -> Text {
  depth = scatter(index * 2) * scatter(index * 2) * 900.0 + 8.0
  x = middle + (scatter(index * 2 + 1) - 0.5) * 2200.0
  "M {x.to_fixed(0)} {(horizon + depth).to_fixed(0)} h {(14.0 + depth * 0.07).to_fixed(0)}"
}

// A number from 0 to 1 that looks random, but is the same on every visit.
fn scatter(index: Int) -> F64 {
  large = (F64(index) * 12.9898 + 4.0).sin() * 43758.5453
  large - large.floor()
}

const coast_points = 36

// A ragged, rounded ring that runs clockwise round the court.
fn coast(ruin: Ruin, margin: F64, z: F64) -> List<Vector> {
  List.filled_by(coast_points, i => {
    angle = tau * F64(i) / F64(coast_points)
    (cos, sin) = (angle.cos(), angle.sin())
    stretch = (cos.pow(6.0) + sin.pow(6.0)).pow(-1.0 / 6.0)
    reach = margin + 0.3 * scatter(i + ruin.files)
    Vector {
      x: F64(ruin.files - 1) / 2.0 + cos * stretch * (F64(ruin.files) / 2.0 + reach),
      y: F64(ruin.rows - 1) / 2.0 + sin * stretch * (F64(ruin.rows) / 2.0 + reach),
      z,
    }
  })
}

view Island(ruin: Ruin) {
  (top, bottom) = (coast(ruin, 0.78, ground_level), coast(ruin, 0.92, sea_level))

  <path class="shallows" d={outline(coast(ruin, 1.2, sea_level))}/>
  <path class="surf" d={outline(bottom)}/>
  for i in 0..coast_points {
    next = (i + 1) % coast_points
    (from, to) = (camera.project(top[i]), camera.project(top[next]))

    // Only the cliffs that face the viewer show, and those that face west catch the sun.
    if to.x > from.x { continue }
    light = 50.0 + 15.0 * (from.y - to.y) / from.distance_to(to) + 6.0 * scatter(i)
    <path
      class="cliff"
      fill="hsl(24 30% {light}%)"
      d={outline([top[i], top[next], bottom[next], bottom[i]])}
    />
  }
  <path class="turf" d={outline(top)}/>
  for i, at in coast(ruin, 0.48, ground_level) key i {
    <g transform={camera.standing_at(at)}>
      <path class="grass" d="M 0 0 l -5 -8 M 0 0 v -11 M 0 0 l 5 -8"/>
      if i % 3 == 0 { <circle class="poppy" cy="-12" r="3.2"/> }
    </g>
  }
}

// The trees stand behind the court and beside it, where they hide none of its tiles.
view Plants(ruin: Ruin) {
  (east, south) = (F64(ruin.files), F64(ruin.rows))

  <Cypress x={-1.1} y={0.6} size={1.0}/>
  <Cypress x={-1.2} y={1.35} size={0.74}/>
  <Shrub x={-1.15} y={south - 1.8}/>
  <Cypress x={east - 0.6} y={-1.0} size={0.82}/>
  <Shrub x={east + 0.25} y={0.3}/>
  <Shrub x={0.6} y={south + 0.3}/>
}

view Cypress(x: F64, y: F64, size: F64) {
  <g transform="{camera.standing_at(Vector { x, y, z: ground_level })} scale({size})">
    <path class="trunk" d="M 0 0 v -20"/>
    <path class="leaves" d="M 0 -10 c -34 -4 -20 -90 0 -150 c 20 60 34 146 0 150 Z"/>
    <path class="leaves lit" d="M 0 -10 c -34 -4 -20 -90 0 -150 c -2 50 6 110 0 150 Z"/>
  </g>
}

view Shrub(x: F64, y: F64) {
  <g transform={camera.standing_at(Vector { x, y, z: ground_level })}>
    <path
      class="leaves"
      d="M -24 2 a 11 11 0 0 1 6 -19 a 15 15 0 0 1 28 -2 a 12 12 0 0 1 12 21 q -23 8 -46 0"
    />
    <path class="leaves lit" d="M -24 2 a 11 11 0 0 1 6 -19 a 15 15 0 0 1 22 -8 q -2 22 -28 27"/>
  </g>
}
