// The game that's being played.
import router
import extra/undo
import ./court { Move }
import ./game { Game }
import ./levels { Level, levels }
import ./motion

pub var level: Level = levels[(router.query("court")?.to_int() else 1) - 1]
pub var game = Game(@level.ruin.court)
var history = undo.History<Game>.new()

pub live is_won = @game.court.is_restored()
pub live can_undo = @history.can_undo()
pub live can_redo = @history.can_redo()

pub fn make(move: Move) {
  before = copy @game
  @history.change(edit @game, it => it.play(move))
  show_change(before)
}

pub fn take_back() {
  before = copy @game
  if @history.undo(edit @game) { show_change(before) }
}

pub fn redo() {
  before = copy @game
  if @history.redo(edit @game) { show_change(before) }
}

// Starting over is a step like any other, so a slip of the finger can be undone.
pub fn start_over() {
  before = copy @game
  @history.change(edit @game, it => it = Game(it.start))
  show_change(before)
}

fn show_change(before: Game) {
  if @game.step_from(before) is some(move) { motion.show(move) } else { motion.settle() }
}
