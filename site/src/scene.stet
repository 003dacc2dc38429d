// What the board shows and the hand moves: the workshop's draft while that's open, or else the
// game.
import ./acts { Act }
import ./levels { Level }
import ./motion
import ./notice
import ./play
import ./saved
import ./workshop

pub live ruin = if workshop.is_open { workshop.draft.temple } else { play.level.ruin }
pub live court = if workshop.is_open { workshop.draft.court } else { play.game.court }
pub live moves = if workshop.is_open { workshop.draft.moves() } else { play.game.moves }

pub live brush = if workshop.is_open { workshop.brush } else { none }

// Rubble, water or paving is chosen, so it's the floors that matter and not what stands on them.
pub live is_laying_ground = @brush is some(brush) and brush.stone is none

// In the workshop, a standing temple is there to be toppled.
pub live is_won = play.is_won and not workshop.is_open

// The temple is restored, and its last drum has come to rest.
pub live is_crowned = @is_won and motion.flight is none

pub live can_undo = if workshop.is_open { workshop.can_undo } else { play.can_undo }
pub live can_redo = if workshop.is_open { workshop.can_redo } else { play.can_redo }

// A visit to the workshop opens no court, so it mustn't list the last one again.
task start {
  notice.hear(:loaded(play.level.id))
  if workshop.is_open { saved.note_visit(play.level.id) } else { play.resume(copy play.level) }
}

pub fn is_playing(id: Str) -> Bool { id == play.level.id and not workshop.is_open }

pub fn open_court(level: Level) {
  workshop.close()
  play.resume(level)
  notice.hear(:opened)
}

pub fn open_workshop() {
  workshop.open()
  notice.hear(:opened)
}

pub fn carry_out(act: Act) {
  if workshop.is_open {
    if workshop.carry_out(act) { notice.hear(:worked(act)) }
  } else {
    if play.carry_out(act) { notice.hear(:played) }
  }
}
