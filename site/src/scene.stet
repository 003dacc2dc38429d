// What the board shows and the hand moves: the workshop's draft while that's open, or else the
// game.
import ./acts { Act }
import ./court { Court, Move }
import ./levels { Level }
import ./motion
import ./notation { Ruin }
import ./notice
import ./play
import ./saved
import ./workshop

data Scene {
  ruin: Ruin,
  court: Court,
  moves: List<Move>,
  is_won: Bool,
  can_undo: Bool,
  can_redo: Bool,
}

live shown = if workshop.is_open {
  Scene {
    ruin: workshop.draft.temple,
    court: workshop.draft.court,
    moves: workshop.draft.moves(),
    // Here a standing temple is there to be toppled.
    is_won: false,
    can_undo: workshop.can_undo,
    can_redo: workshop.can_redo,
  }
} else {
  Scene {
    ruin: play.level.ruin,
    court: play.game.court,
    moves: play.game.moves,
    is_won: play.is_won,
    can_undo: play.can_undo,
    can_redo: play.can_redo,
  }
}

pub live ruin = @shown.ruin
pub live court = @shown.court
pub live moves = @shown.moves
pub live is_won = @shown.is_won
pub live can_undo = @shown.can_undo
pub live can_redo = @shown.can_redo

pub live brush = if workshop.is_open { workshop.brush } else { none }

// Rubble, water or paving is chosen, so it's the floors that matter and not what stands on them.
pub live is_laying_ground = @brush is some(brush) and brush.stone is none

// The temple is restored, and its last drum has come to rest.
pub live is_crowned = @is_won and motion.flight is none

// A visit to the workshop opens no court, so it mustn't list the last one again.
task start {
  notice.hear(:loaded(play.level.id))
  if workshop.is_open { saved.note_visit(play.level.id) } else { play.resume(copy play.level) }
}

pub fn is_playing(id: Str) -> Bool { id == play.level.id and not workshop.is_open }

pub fn open_court(level: Level) {
  workshop.close()
  play.resume(level)
  notice.hear(:opened)
}

pub fn open_workshop() {
  workshop.open()
  notice.hear(:opened)
}

pub fn carry_out(act: Act) {
  if workshop.is_open {
    if workshop.carry_out(act) { notice.hear(:worked(act)) }
  } else {
    if play.carry_out(act) { notice.hear(:played) }
  }
}
