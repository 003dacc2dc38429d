// The court, as it stands now.
import ./art/drum { DrumShape, Shading, Shadow }
import ./art/paving { Paving }
import ./camera { Vector, unit }
import ./notation { Ruin }
import ./poses

pub view Board(ruin: Ruin) {
  live drums = poses.at_rest(ruin.court)

  <svg class="board" viewBox={poses.frame_of(ruin).view_box()} role="group" aria-label="The court">
    <defs>
      <Shading/>
      <clipPath id="paved">
        <rect
          x="-56"
          y="-56"
          width={F64(ruin.files) * unit + 12.0}
          height={F64(ruin.rows) * unit + 12.0}
        />
      </clipPath>
    </defs>
    <Paving ruin={ruin}/>
    <g
      class="shadows"
      transform={camera.flat_at(Vector { x: 0.0, y: 0.0 })}
      clip-path="url(#paved)"
    >
      for pose in @drums key pose.drum { <Shadow pose={pose}/> }
    </g>
    <g class="drums" aria-hidden="true">
      for pose in @drums key pose.drum { <DrumShape pose={pose}/> }
    </g>
  </svg>
}
