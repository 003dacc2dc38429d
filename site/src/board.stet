// The court as it stands now, in layers from the paving up to the things that can be clicked.
import ./aim
import ./art/drum { DrumShape, Shading, Shadow }
import ./art/dust { Dust }
import ./art/marks { Arc, Badge, Cross, LineMark, TileMark }
import ./art/paving { Paving }
import ./art/roof { Roof }
import ./camera { Vector, unit }
import ./court { Court, Move }
import ./grid { Spot }
import ./hand
import ./hints
import ./motion
import ./notation { spot_name }
import ./packed { Layout }
import ./play
import ./poses { Pose }
import ./words

pub view Board() {
  live ruin = play.level.ruin
  live drums = if motion.flight is some(flight) {
    poses.in_flight(play.game.court, flight)
  } else {
    poses.at_rest(play.game.court)
  }

  <svg
    class="board"
    viewBox={poses.frame_of(@ruin).view_box()}
    role="group"
    aria-label="The court"
    on.pointermove={hand.drag(event)}
    on.pointerup={hand.end_press(event)}
    on.pointercancel={hand.cancel_press(event)}
  >
    <defs><Shading/></defs>
    <rect
      class="backdrop"
      x="-2000"
      y="-2000"
      width="4000"
      height="4000"
      role="presentation"
      on.click={hand.let_go()}
    />
    <g class="picture" aria-hidden="true">
      <Paving ruin={@ruin}/>
      if hand.held is some(spot) { <TileMark spot={spot} tone={:held}/> }
      if hints.suggestion is some(move) and hand.held is none { <LineMark line={move.line}/> }
      if hand.obstruction is some(spot) { <TileMark spot={spot} tone={:blocked}/> }
      <Shadows drums={@drums}/>
      if not play.is_crowned { <Memory court={@ruin.court}/> }
      if motion.flight is some(flight) { <Dust flight={flight}/> }
      <g class="drums">
        for pose in @drums key pose.drum {
          <DrumShape pose={pose} is_sheer={poses.hides_a_drum(play.game.court, pose)}/>
        }
      </g>
      if play.is_crowned { <g class="crown"><Roof court={@ruin.court}/></g> }
      if hand.preview is some(move) {
        <Preview move={move}/>
      } else if hints.suggestion is some(move) and motion.flight is none {
        <g class="hint"><Arc move={move}/></g>
      }
      if hand.obstruction is some(spot) {
        <Cross spot={spot} height={play.game.court.height(spot)}/>
      }
    </g>
    for spot in @ruin.spots() key (spot.x, spot.y) { <TileButton spot={spot}/> }
    for spot in @ruin.spots() key (spot.x, spot.y) { <BadgeButton spot={spot}/> }
  </svg>
}

view Shadows(drums: [Pose]) {
  ruin = play.level.ruin

  <clipPath id="paved">
    <rect
      x="-56"
      y="-56"
      width={F64(ruin.files) * unit + 12.0}
      height={F64(ruin.rows) * unit + 12.0}
    />
  </clipPath>
  <g class="shadows" transform={camera.flat_at(Vector { x: 0.0, y: 0.0 })} clip-path="url(#paved)">
    for pose in drums key pose.drum { <Shadow pose={pose}/> }
  </g>
}

// The temple as it once stood, which shows faintly what's to be built.
view Memory(court: Court) {
  layout = Layout(court)

  <g class="memory">
    for pose in poses.at_rest(layout.unpack(layout.goal())) key pose.drum {
      <DrumShape pose={pose}/>
    }
    <Roof court={court}/>
  </g>
}

// Ghosts of the drums that a move would shift, in the places where they'd end up.
view Preview(move: Move) {
  now = poses.at_rest(play.game.court)

  <g class="ghosts">
    for pose in poses.at_rest(play.game.court.after(move)) key pose.drum {
      if not now.has(pose) { <DrumShape pose={pose}/> }
    }
  </g>
  <Arc move={move}/>
}

// An unseen button that covers a tile and whatever stands on it.
view TileButton(spot: Spot) {
  height = play.game.court.height(spot)
  rise = F64(height) * poses.drum_height * camera.upright * unit

  <Handle
    spot={spot}
    is_tab_stop={hand.cursor == spot}
    id="tile-{spot_name(spot)}"
    class="tile-button"
    class.has-drums={height > 0 and not play.is_won}
    aria-label={words.tile_label(play.level.ruin, play.game.court, spot)}
    aria-pressed={hand.held == spot}
  >
    <rect
      class="floor"
      transform={camera.flat_at(camera.center(spot))}
      x="-50"
      y="-50"
      width="100"
      height="100"
      rx="6"
    />
    if height > 0 {
      <path
        transform={camera.standing_at(camera.center(spot))}
        d="M -35 0 a 35 22 0 0 0 70 0 v {-rise} a 35 22 0 0 0 -70 0 Z"
      />
    }
  </Handle>
}

// A badge is above everything, so that no stack can cover it. Its handle stays when it goes, since
// a drag may have started there.
view BadgeButton(spot: Spot) {
  choice = hand.choices.first_where(move => move.landing() == spot)

  <Handle spot={spot} class="badge-button" class.choice={choice is not none} aria-hidden="true">
    if choice is some(move) { <Badge move={move}/> }
  </Handle>
}

// Passes what's done to its children on to the hand, as being done to a tile. The empty handler
// makes it keep hold of a pointer that's dragged away.
view Handle(spot: Spot, is_tab_stop: Bool = false, children: view(), ...g) {
  <g
    role="button"
    tabindex={if is_tab_stop { 0 } else { -1 }}
    data-tile={spot_name(spot)}
    on.click={hand.click(spot, event)}
    on.pointerdown={hand.start_press(spot, event)}
    on.pointermove={}
    on.keydown.enter.prevent={if not event.repeat { hand.choose(spot) }}
    on.keydown.space.prevent={if not event.repeat { hand.choose(spot) }}
    on.focus={hand.focus_on(spot)}
    on.pointerenter={hand.point_at(spot)}
    on.pointerleave={hand.point_at(none)}
    ...
  >
    children()
  </g>
}
