// A drum or a capital, drawn as a solid. It's drawn upright about the middle of its underside, and
// then turned to match its pose.
import math { pi }
import ../camera { Point, unit }
import ../drums { Cut, Stone }
import ../poses { Pose, drum_height }
import ../words { numeral }

table radius(cut: Cut) -> F64 {
  :first   => 38.0
  :second  => 32.0
  :third   => 26.5
  :fourth  => 22.0
  :capital => 19.5
}

// How a drum looks from here: its height in the picture, and how much its ends are squashed.
data Aspect { height: F64, squash: F64 }

pub view DrumShape(pose: Pose, is_sheer: Bool = false) {
  axis = camera.project(pose.axis)
  aspect = Aspect {
    height: drum_height * axis.x.hypot(axis.y),
    squash: max(camera.nearness(pose.axis), 0.08),
  }

  turn = axis.x.atan2(-axis.y) * 180.0 / pi

  <g
    class="drum stone-{pose.drum.stone.name} cut-{pose.drum.cut.name}"
    class.sheer={is_sheer}
    transform="{camera.standing_at(pose.at)} rotate({turn.to_fixed(1)})"
  >
    if pose.drum.cut == :capital {
      <Capital stone={pose.drum.stone} aspect={aspect}/>
    } else {
      <Shaft cut={pose.drum.cut} aspect={aspect}/>
    }
  </g>
}

view Shaft(cut: Cut, aspect: Aspect) {
  r = radius(cut)
  side = barrel(r, r, aspect.height, aspect.squash)
  middle = r * aspect.squash - aspect.height / 2.0

  <path class="side" d={side}/>
  <path class="flutes" d={flutes(r, aspect)}/>
  <path class="shading" d={side}/>
  <ellipse class="top" cy={-aspect.height} rx={r} ry={r * aspect.squash}/>
  <ellipse class="carving" cy={-aspect.height} rx={r * 0.66} ry={r * 0.66 * aspect.squash}/>
  <ellipse class="socket" cy={-aspect.height} rx="4.5" ry={4.5 * aspect.squash}/>
  <text class="numeral" y={middle + 6.0}>{numeral(cut)}</text>
}

// A bowl that carries a square slab. Each stone is carved in its own order.
view Capital(stone: Stone, aspect: Aspect) {
  bowl_height = aspect.height * 0.74
  bowl = barrel(radius(:capital), 28.0, bowl_height, aspect.squash)
  (under, over) = (slab(bowl_height, aspect.squash), slab(aspect.height, aspect.squash))
  front = radius(:capital) * aspect.squash

  <path class="side" d={bowl}/>
  <path class="shading" d={bowl}/>
  <path class="side" d={polygon([under[3], under[2], over[2], over[3]])}/>
  <path class="side dark" d={polygon([under[2], under[1], over[1], over[2]])}/>
  <path class="top" d={polygon(over)}/>
  <g transform="translate(0 {-aspect.height}) scale(1 {aspect.squash}) rotate(24)">
    for petal in 0..8 {
      <path class="petal" transform="rotate({petal * 45})" d="M 0 -4 q 8 -11 0 -19 q -8 8 0 19"/>
    }
  </g>
  match stone {
    :white => <path
      class="carving"
      d="M -20 -3 q 20 {front * 2.0} 40 0 M -21 -7 q 21 {front * 2.0} 42 0"
    />
    :red => for corner in [under[3], under[2]] key corner.x > 0.0 {
      <g transform="translate({corner.x * 0.9} {corner.y + 6.0})">
        <circle class="top" r="10"/>
        <path class="carving" d="M 0 0 a 2 2 0 0 1 4 0 a 4 4 0 0 1 -8 0 a 6 6 0 0 1 11 -3"/>
      </g>
    }
    :green => for leaf in [-2, 2, -1, 1, 0] {
      <path
        class="top"
        transform="translate({leaf * 8} {front * (1.0 - F64(leaf * leaf) / 9.0)}) rotate({leaf * 14})"
        d="M -4 0 q -5 -11 4 -18 q 9 7 4 18 Z"
      />
    }
  }
}

// The side of a solid of revolution that has these radii at its two ends.
fn barrel(bottom: F64, top: F64, height: F64, squash: F64) -> Text {
  "M {-top} {-height} L {-bottom} 0 A {bottom} {bottom * squash} 0 0 0 {bottom} 0"
    + " L {top} {-height} A {top} {top * squash} 0 0 1 {-top} {-height} Z"
}

// The ridges between the flutes. The front is left smooth, for the numeral.
fn flutes(r: F64, aspect: Aspect) -> Text {
  [-76.0, -60.0, -45.0, -30.0, 30.0, 45.0, 60.0, 76.0]
    .map(degrees => {
      angle = degrees * pi / 180.0
      foot = Point { x: r * angle.sin(), y: r * aspect.squash * angle.cos() }
      "M {foot.pair()} v {-aspect.height}"
    })
    .join(" ")
}

// The corners of a capital's slab, clockwise from the northwest.
fn slab(height: F64, squash: F64) -> List<Point> {
  [(-1.0, -1.0), (1.0, -1.0), (1.0, 1.0), (-1.0, 1.0)].map(((x, y)) => {
    corner = camera.project(camera.Vector { x: x * 0.28, y: y * 0.28 })
    Point { x: corner.x, y: corner.y / camera.squash * squash - height }
  })
}

fn polygon(corners: [Point]) -> Text { "M {corners.map(corner => corner.pair()).join(" L ")} Z" }

// The sun is low in the southwest.
pub view Shadow(pose: Pose) {
  <path
    d="M {shadow_of(pose.at, 0.0).pair()} L {shadow_of(pose.at, drum_height).pair()}"
    stroke-width={2.0 * max(radius(pose.drum.cut), 27.0)}
  />
}

// Where the point that's `lift` above a place casts its shadow, in a drawing that lies flat.
fn shadow_of(at: camera.Vector, lift: F64) -> Point {
  Point { x: unit * (at.x + (at.z + lift) * 0.62), y: unit * (at.y - (at.z + lift) * 0.2) }
}

// The gradient that rounds every drum, which a picture has to draw once.
pub view Shading() {
  <linearGradient id="shading">
    <stop offset="0" stop-color="#fff" stop-opacity="0.05"/>
    <stop offset="0.22" stop-color="#fff" stop-opacity="0.28"/>
    <stop offset="0.5" stop-color="#fff" stop-opacity="0"/>
    <stop offset="0.5" stop-color="#2b1c3d" stop-opacity="0"/>
    <stop offset="1" stop-color="#2b1c3d" stop-opacity="0.42"/>
  </linearGradient>
}
