// What the player is holding and pointing at, between one move and the next.
import ./aim
import ./court { Move }
import ./grid { Direction, Spot }
import ./notation { spot_name }
import ./play
import ./words

pub var held: Spot? = none
var pointed: Spot? = none

// The tile that had the focus last. A smaller court may have been opened since.
var focused = Spot { x: 0, y: 0 }
pub live cursor = if play.level.ruin.has(@focused) { @focused } else { Spot { x: 0, y: 0 } }

// The move that was just tried in vain.
var refused: Move? = none

pub live choices = if @held is some(held) {
  aim.choices(play.level.ruin, play.game.court, held)
} else {
  []
}

// The move to show before it's made.
pub live preview = if @pointed is some(spot) { allowed_move_to(spot) } else { none }

// The tile that stands in the way of the refused move.
pub live obstruction: Spot? = match @refusal {
  some(:no_room(spot)) | some(:broken_line(spot)) => spot
  else => none
}

live refusal = if @refused is some(move) { play.game.court.refusal(move) } else { none }

// What the page has to say about the hand, if anything.
pub live remark: Text? = if @refused is some(move) and @refusal is some(why) {
  words.explain(why, move, play.level.ruin, play.game.court)
} else if @held is some(spot) {
  words.prompt(play.game.court.height(spot), @choices.size)
} else {
  none
}

fn move_to(spot: Spot) -> Move? { aim.intended(play.game.court, try @held, spot) }

// A click on another drum takes hold of it, unless the held line can rise there.
fn allowed_move_to(spot: Spot) -> Move? {
  move = try move_to(spot)
  if move.motion == :fall and play.game.court.height(spot) > 0 { return none }
  if play.game.court.refusal(move) is none { move } else { none }
}

pub fn point_at(spot: Spot?) { @pointed = spot }

pub fn focus_on(spot: Spot) {
  @focused = spot
  @pointed = spot
}

pub fn move_cursor(direction: Direction) {
  next = @cursor.step(direction)
  Window.focus("tile-{spot_name(if play.level.ruin.has(next) { next } else { @cursor })}")
}

pub fn let_go() {
  @held = none
  @refused = none
}

// A click on a tile, or Enter while it has the focus.
pub fn choose(spot: Spot) {
  if play.is_won { return }
  if play.game.court.height(spot) > 0 and allowed_move_to(spot) is none {
    was_held = @held == spot
    let_go()
    if not was_held { @held = spot }
  } else if move_to(spot) is some(move) {
    attempt(move)
  } else {
    let_go()
  }
}

fn attempt(move: Move) {
  play.make(move) catch _ {
    @refused = move
    return
  }

  let_go()
}
