// The court's picture, and over it the unseen buttons that take clicks, drags and keys.
import ./aim { drum_rx, drum_ry }
import ./art/marks { Badge }
import ./camera { unit }
import ./grid { Spot }
import ./hand
import ./notation { spot_name }
import ./picture { Picture }
import ./poses
import ./scene
import ./words
import ./workshop

pub view Board() {
  live ruin = scene.ruin

  <svg
    class="board"
    viewBox={poses.frame_of(@ruin).view_box()}
    role="group"
    aria-label="The court"
    on.pointermove={hand.drag(event)}
    on.pointerup={hand.end_press(event)}
    on.pointercancel={hand.cancel_press(event)}
  >
    <rect
      class="backdrop"
      x="-2000"
      y="-2000"
      width="4000"
      height="4000"
      role="presentation"
      on.click={hand.let_go()}
    />
    <Picture/>
    for spot in @ruin.spots() key (spot.x, spot.y) { <TileButton spot={spot}/> }
    for spot in @ruin.spots() key (spot.x, spot.y) { <BadgeButton spot={spot}/> }
  </svg>
}

// An unseen button that covers a tile and whatever stands on it. While ground is being laid, it
// covers just the floor, and all of that.
view TileButton(spot: Spot) {
  height = scene.court.height(spot)
  rise = F64(height) * poses.drum_height * camera.upright * unit
  half_turn = "a {drum_rx} {drum_ry} 0 0 0"

  <Handle
    spot={spot}
    is_tab_stop={hand.cursor == spot}
    id="tile-{spot_name(spot)}"
    class="tile-button"
    class.has-drums={height > 0 and not scene.is_won}
    aria-label={words.tile_label(scene.ruin, scene.court, spot, workshop.marked.has(spot))}
    aria-pressed={hand.held == spot}
  >
    <rect
      class="floor"
      class.exact={scene.is_laying_ground}
      transform={camera.flat_at(camera.center(spot))}
      x="-50"
      y="-50"
      width="100"
      height="100"
      rx={if scene.is_laying_ground { 0 } else { 6 }}
    />
    if height > 0 and not scene.is_laying_ground {
      <path
        transform={camera.standing_at(camera.center(spot))}
        d="M {-drum_rx} 0 {half_turn} {2.0 * drum_rx} 0 v {-rise} {half_turn} {-2.0 * drum_rx} 0 Z"
      />
    }
  </Handle>
}

// A badge is above everything, so that no stack can cover it. Its handle stays when it goes, since
// a drag may have started there.
view BadgeButton(spot: Spot) {
  choice = hand.choices.first_where(move => move.landing() == spot)

  <Handle spot={spot} class="badge-button" class.choice={choice is not none} aria-hidden="true">
    if choice is some(move) { <Badge move={move}/> }
  </Handle>
}

// Passes what's done to its children on to the hand, as being done to a tile. The empty handler
// makes it keep hold of a pointer that's dragged away.
view Handle(spot: Spot, is_tab_stop: Bool = false, children: view(), ...g) {
  <g
    role="button"
    tabindex={if is_tab_stop { 0 } else { -1 }}
    data-tile={spot_name(spot)}
    on.click={hand.click(spot, event)}
    on.pointerdown={hand.start_press(spot, event)}
    on.pointermove={}
    on.keydown.enter.prevent={if not event.repeat { hand.choose(spot) }}
    on.keydown.space.prevent={if not event.repeat { hand.choose(spot) }}
    on.focus={hand.focus_on(spot)}
    on.pointerenter={hand.point_at(spot)}
    on.pointerleave={hand.point_at(none)}
    ...
  >
    children()
  </g>
}
