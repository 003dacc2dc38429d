// A small map of a court, as seen from above.
import ../notation { Ruin }

pub view Plan(ruin: Ruin) {
  <svg class="plan" viewBox="0 0 {ruin.files * 10} {ruin.rows * 10}" aria-hidden="true">
    for spot in ruin.spots() key (spot.x, spot.y) {
      <g transform="translate({spot.x * 10 + 5} {spot.y * 10 + 5})">
        <rect
          class="tile {ruin.obstacles.get(spot)?.name else "paved"}"
          x="-4.7"
          y="-4.7"
          width="9.4"
          height="9.4"
          rx="1"
        />
        if ruin.court.bases.get(spot) is some(stone) {
          <rect class="stone-{stone.name} piece" x="-4.3" y="-4.3" width="8.6" height="8.6" rx="1"/>
        }
        for drum in ruin.court.stack(spot) key drum {
          <circle class="stone-{drum.stone.name} piece" r={2.4 + 0.35 * F64(drum.cut.thickness)}/>
        }
      </g>
    }
  </svg>
}
