// What the player is holding and pointing at, between one move and the next.
import ./acts { Act }
import ./aim
import ./camera { Point }
import ./court { Move, Refusal }
import ./design { Change }
import ./draft { Objection }
import ./grid { Direction, Spot }
import ./notation { spot_name }
import ./poses
import ./reply
import ./scene
import ./sound
import ./words
import ./workshop

// A pointer that went down on some drums, at `start` in the window. `move` is where it's aiming.
data Press { pointer: Int, spot: Spot, start: Point, move: Move? = none }

pub var held: Spot? = none
var pointed: Spot? = none
var press: Press? = none

// Whether the latest press became a drag, so that the click which ends it can be ignored.
var has_dragged = false

// The move that was just tried in vain, or that the drag is aiming at in vain.
var refused: Move? = none

// The tile that had the focus last. A smaller court may have been opened since.
var focused = Spot { x: 0, y: 0 }
pub live cursor = if scene.ruin.has(@focused) { @focused } else { Spot { x: 0, y: 0 } }

pub live choices = if @held is some(held) { aim.choices(scene.ruin, scene.court, held) } else { [] }

// The move to show before it's made.
pub live preview: Move? = if @press is some(press) and @has_dragged {
  if @refused is none { press.move } else { none }
} else if @pointed is some(spot) {
  allowed_move_to(spot)
} else {
  none
}

live refusal = if @refused is some(move) { scene.court.refusal(move) } else { none }

// The tile that stands in the way of the refused move.
pub live obstruction: Spot? = match @refusal {
  some(:no_room(spot)) | some(:broken_line(spot)) => spot
  else => none
}

// What the page has to say about the hand, if anything.
pub live remark: Text? = if @refused is some(move) and @refusal is some(why) {
  words.explain(why, move, scene.ruin, scene.court)
} else if @held is some(spot) {
  words.prompt(scene.court.height(spot), @choices.size)
} else {
  none
}

pub fn let_go() {
  @held = none
  @press = none
  @refused = none
  reply.forget()
}

pub fn point_at(spot: Spot?) { @pointed = spot }

pub fn focus_on(spot: Spot) {
  @focused = spot
  @pointed = spot
}

pub fn move_cursor(direction: Direction) {
  next = @cursor.step(direction)
  Window.focus("tile-{spot_name(if scene.ruin.has(next) { next } else { @cursor })}")
}

// A click that a screen reader makes has no press before it, and a count of 0.
pub fn click(spot: Spot, event: PointerEvent) {
  if not @has_dragged or event.click_count == 0 { choose(spot) }
}

// Takes hold of what's on a tile, or sends what's held there, or builds on it.
pub fn choose(spot: Spot) {
  if scene.is_won { return }
  if scene.brush is some(brush) { return build(brush.change(workshop.draft.design, spot)) }
  if scene.court.height(spot) > 0 and allowed_move_to(spot) is none {
    was_held = @held == spot
    let_go()
    if not was_held { @held = spot }
  } else if move_to(spot) is some(move) {
    attempt(:move(move))
  } else {
    let_go()
  }
}

pub fn start_press(spot: Spot, event: PointerEvent) {
  is_second_finger = @press is some(press) and press.pointer != event.id
  if event.button != 0 or is_second_finger { return }
  @has_dragged = false
  if scene.is_won or scene.brush is not none or scene.court.height(spot) == 0 { return }
  @press = Press { pointer: event.id, spot, start: Point { x: event.client_x, y: event.client_y } }
}

// The event has to be the board's own, since it's measured against the board.
pub fn drag(event: PointerEvent) {
  now = @press else return
  if now.pointer != event.id { return }
  frame = poses.frame_of(scene.ruin)
  start = Point {
    x: event.x + now.start.x - event.client_x,
    y: event.y + now.start.y - event.client_y,
  }

  from = frame.point_at(start, event.width, event.height)
  to = frame.point_at(Point { x: event.x, y: event.y }, event.width, event.height)
  move = aim.dragged(scene.ruin, scene.court, now.spot, from, to)
  if move == now.move { return }

  @has_dragged = true
  @held = now.spot
  @press = Press { ..now, move }
  @refused = if move is some(wanted) and scene.court.refusal(wanted) is not none {
    move
  } else {
    none
  }
}

pub fn end_press(event: PointerEvent) {
  ended = @press else return
  if ended.pointer != event.id { return }
  @press = none
  if ended.move is some(move) { attempt(:move(move)) } else if @has_dragged { let_go() }
}

pub fn cancel_press(event: PointerEvent) {
  if @press?.pointer == event.id { let_go() }
}

fn move_to(spot: Spot) -> Move? { aim.intended(scene.court, try @held, spot) }

// A click on another drum takes hold of it, unless the held line can rise there.
fn allowed_move_to(spot: Spot) -> Move? {
  move = try move_to(spot)
  if move.motion == :fall and scene.court.height(spot) > 0 { return none }
  if scene.court.refusal(move) is none { move } else { none }
}

// Only a move is ever refused.
pub fn attempt(act: Act) {
  scene.carry_out(act) catch failure {
    match failure {
      Objection(objection) => object(objection)
      Refusal(_) => if act is :move(move) {
        @refused = move
        sound.of_refusal()
      }
    }

    return
  }

  let_go()
}

pub fn build(change: Change) {
  let_go()
  workshop.build(change) catch objection { object(objection) }
}

fn object(objection: Objection) {
  let_go()
  reply.refuse(words.object(objection))
  sound.of_refusal()
}
