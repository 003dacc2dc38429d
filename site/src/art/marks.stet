// The marks that guide a move.
import math
import ../aim
import ../camera { Point }
import ../court { Move }
import ../grid { Line, Spot }
import ../poses { drum_height }

pub type Tone = held | hinted | blocked

pub view TileMark(spot: Spot, tone: Tone) {
  <g class="tile-mark {tone.name}" transform={camera.flat_at(camera.center(spot))}>
    <rect x="-46" y="-46" width="92" height="92" rx="8"/>
  </g>
}

pub view LineMark(line: Line) {
  for index in 0..line.length() { <TileMark spot={line.at(index)} tone={:hinted}/> }
}

pub view Cross(spot: Spot, height: Int) {
  <g
    class="cross"
    transform={camera.standing_at(camera.center(spot, z: F64(height) * drum_height))}
  >
    <circle r="14"/>
    <path d="M -5.5 -5.5 l 11 11 m 0 -11 l -11 11"/>
  </g>
}

// Asks for a tile to be paved. It's drawn over the drums, so it's only an outline and a small sign.
pub view PavingMark(spot: Spot) {
  <g class="paving-mark">
    <g transform={camera.flat_at(camera.center(spot))}>
      <rect class="edge" x="-44" y="-44" width="88" height="88" rx="8"/>
      <rect class="band" x="-44" y="-44" width="88" height="88" rx="8"/>
    </g>
    <g class="sign" transform={camera.standing_at(camera.center(spot))}>
      <circle r="13"/>
      <path d="M 0 -6.5 v 7 m 0 6 v 0"/>
    </g>
  </g>
}

// A fall's badge is on the ground where the top will land, and a rise's is on its bottom drum.
pub view Badge(move: Move) {
  lift = if move.motion == :rise { drum_height } else { 0.0 }

  <g
    class="badge-mark {move.motion.name}"
    transform={camera.standing_at(camera.center(move.landing(), z: lift))}
  >
    <circle class="reach" r="27"/>
    <circle class="disc" r="14"/>
    <path
      d={
        if move.motion == :rise {
          "M -6 1 l 6 -7 l 6 7 M 0 -5 v 12"
        } else {
          "M -6 -1 l 6 7 l 6 -7 M 0 5 v -12"
        }
      }
    />
  </g>
}

// The flight of the drum that's held, from where it is to where it will be.
pub view Arc(move: Move) {
  top = camera.project(camera.center(move.line.foot, z: F64(move.line.length()) * drum_height))
  end = camera.project(camera.center(move.line.tip, z: drum_height))
  bend = Point { x: (top.x + 3.0 * end.x) / 4.0, y: min(top.y, end.y) - 34.0 }
  (from, to) = if move.motion == :fall { (top, end) } else { (end, top) }
  path = "M {from.pair()} Q {bend.pair()} {to.pair()}"

  <g class="arc">
    <path class="casing" d={path}/>
    <path class="dashes" d={path}/>
    <path
      class="head"
      transform="translate({to.pair()}) rotate({(to.y - bend.y).atan2(to.x - bend.x) * 180.0 / math.pi})"
      d="M 3 0 l -19 -10 l 4 10 l -4 10 Z"
    />
  </g>
}
