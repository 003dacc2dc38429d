// What the finished columns carry: a pediment, or a bowl of fire if there's only one of them.
import ../camera { Vector, outline, unit }
import ../court { Court }
import ../poses
import ./paving { Block }

const overhang = 0.42
const half_depth = 0.25
const beam_height = 0.44

pub view Roof(court: Court) {
  places = court.bases.keys().map(spot => F64(spot.x))
  (first, last) = (places.min() else 0.0, places.max() else 0.0)
  eaves = poses.eaves_height(court)

  <g class="roof">
    if first == last {
      <Beacon at={Vector { x: first, y: 0.0, z: eaves }}/>
    } else {
      <Beam west={first - overhang} east={last + overhang} z={eaves}/>
      <Gable west={first - overhang - 0.08} east={last + overhang + 0.08} z={eaves + beam_height}/>
    }
  </g>
}

view Beam(west: F64, east: F64, z: F64) {
  width = (east - west) * unit
  panels = (width / 46.0).to_int_clamped(1, 99)

  <g class="beam">
    <Block
      low={Vector { x: west, y: -half_depth, z }}
      high={Vector { x: east, y: half_depth, z: z + beam_height }}
    />
    <g transform={camera.on_wall_at(Vector { x: west, y: half_depth, z })}>
      <rect class="red" y="-19" width={width} height="4"/>
      for i in 0..=panels {
        <g transform="translate({F64(i) * (width - 16.0) / F64(panels)} -42)">
          <rect class="blue" width="16" height="23"/>
          <path class="grooves" d="M 5.5 2 v 21 m 5 0 v -21"/>
          if i < panels {
            <circle class="gold" cx={8.0 + (width - 16.0) / F64(panels) / 2.0} cy="12" r="5"/>
          }
        </g>
      }
    </g>
  </g>
}

view Gable(west: F64, east: F64, z: F64) {
  gable_height = 0.3 + 0.12 * (east - west)
  (back, front) = (-half_depth - 0.05, half_depth + 0.05)
  ridge = Vector { x: (west + east) / 2.0, y: front, z: z + gable_height }
  (half, rise) = ((east - west) * unit / 2.0, gable_height * unit)

  <g class="gable">
    for eave in [west, east] key eave == west {
      corner = Vector { x: eave, y: front, z }
      <path
        class="slope"
        class.shaded={eave == east}
        d={outline([corner, ridge, Vector { ..ridge, y: back }, Vector { ..corner, y: back }])}
      />
      for rib in 1..10 {
        part = F64(rib) / 10.0
        end = Vector { x: eave + (ridge.x - eave) * part, y: front, z: z + gable_height * part }
        <path class="rib" d={outline([end, Vector { ..end, y: back }])}/>
      }
    }
    <g transform={camera.on_wall_at(Vector { ..ridge, z })}>
      <path class="marble" d="M {-half} 3 v -6 L 0 {-rise - 3.0} L {half} -3 v 6 Z"/>
      <path class="blue" d="M {-half * 0.78} -5 L 0 {-rise + 8.0} L {half * 0.78} -5 Z"/>
      <Palmette x={0.0} y={-8.0} size={rise / 52.0}/>
      <Palmette x={0.0} y={-rise - 2.0} size={1.1}/>
      <Palmette x={8.0 - half} y={-5.0} size={0.75}/>
      <Palmette x={half - 8.0} y={-5.0} size={0.75}/>
    </g>
  </g>
}

view Palmette(x: F64, y: F64, size: F64) {
  <g transform="translate({x} {y}) scale({size})">
    for leaf in [-3, 3, -2, 2, -1, 1, 0] {
      <path class="gold" transform="rotate({leaf * 26})" d="M 0 0 q 9 -22 0 -29 q -9 7 0 29"/>
    }
  </g>
}

view Beacon(at: Vector) {
  <g class="beam">
    <g transform={camera.standing_at(at)}>
      <path class="gold" d="M -15 0 a 15 8 0 0 0 30 0 l -10 -9 v -10 h -10 v 10 Z"/>
      <path class="gold" d="M -31 -36 a 31 25 0 0 0 62 0 Z"/>
      <ellipse class="embers" cy="-36" rx="29" ry="10"/>
      <g transform="translate(0 -32)">
        <g class="fire">
          <circle class="glow" cy="-22" r="46"/>
          <path
            class="flame"
            d="M 0 0 c -30 0 -24 -28 -14 -40 q 2 9 7 11 q -3 -22 9 -39 q 2 20 13 32 c 10 12 12 36 -15 36"
          />
          <path class="flame heart" d="M 0 0 c -16 0 -12 -18 1 -32 c 10 14 15 32 -1 32"/>
        </g>
      </g>
    </g>
  </g>
}
