// The court as it stands now, in layers from the paving up.
import ./art/drum { DrumShape, Shading, Shadow }
import ./art/dust { Dust }
import ./art/marks { Arc, Cross, LineMark, PavingMark, TileMark }
import ./art/paving { Paving }
import ./art/roof { Roof }
import ./camera { Vector, unit }
import ./court { Court, Move }
import ./hand
import ./hints
import ./motion
import ./packed { Layout }
import ./poses { Pose }
import ./scene
import ./workshop

pub view Picture() {
  live ruin = scene.ruin
  live drums = if motion.flight is some(flight) {
    poses.in_flight(scene.court, flight)
  } else {
    poses.at_rest(scene.court)
  }

  <defs><Shading/></defs>
  <g class="picture" aria-hidden="true">
    <Paving ruin={@ruin}/>
    if hand.held is some(spot) { <TileMark spot={spot} tone={:held}/> }
    if hints.suggestion is some(move) and hand.held is none { <LineMark line={move.line}/> }
    if hand.obstruction is some(spot) { <TileMark spot={spot} tone={:blocked}/> }
    <Shadows drums={@drums}/>
    if not scene.is_crowned { <Memory court={@ruin.court}/> }
    if motion.flight is some(flight) { <Dust flight={flight}/> }
    <g class="drums" class.faint={scene.is_laying_ground}>
      for pose in @drums key pose.drum {
        <DrumShape pose={pose} is_sheer={poses.hides_a_drum(scene.court, pose)}/>
      }
    </g>
    for spot in workshop.marked key (spot.x, spot.y) { <PavingMark spot={spot}/> }
    if scene.is_crowned { <g class="crown"><Roof court={@ruin.court}/></g> }
    if hand.preview is some(move) {
      <Preview move={move}/>
    } else if hints.suggestion is some(move) and motion.flight is none {
      <g class="hint"><Arc move={move}/></g>
    }
    if hand.obstruction is some(spot) {
      <Cross spot={spot} height={scene.court.height(spot)}/>
    }
  </g>
}

view Shadows(drums: [Pose]) {
  ruin = scene.ruin

  <clipPath id="paved">
    <rect
      x="-56"
      y="-56"
      width={F64(ruin.files) * unit + 12.0}
      height={F64(ruin.rows) * unit + 12.0}
    />
  </clipPath>
  <g class="shadows" transform={camera.flat_at(Vector { x: 0.0, y: 0.0 })} clip-path="url(#paved)">
    for pose in drums key pose.drum { <Shadow pose={pose}/> }
  </g>
}

// The temple as it once stood, which shows faintly what's to be built.
view Memory(court: Court) {
  layout = Layout(court)

  <g class="memory">
    for pose in poses.at_rest(layout.unpack(layout.goal())) key pose.drum {
      <DrumShape pose={pose}/>
    }
    <Roof court={court}/>
  </g>
}

// Ghosts of the drums that a move would shift, in the places where they'd end up.
view Preview(move: Move) {
  now = poses.at_rest(scene.court)

  <g class="ghosts">
    for pose in poses.at_rest(scene.court.after(move)) key pose.drum {
      if not now.has(pose) { <DrumShape pose={pose}/> }
    }
  </g>
  <Arc move={move}/>
}
