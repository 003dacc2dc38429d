// The game that's being played.
import extra/undo
import ./acts { Act }
import ./address
import ./court { Move }
import ./game { Game }
import ./levels { Level }
import ./made
import ./motion
import ./saved

// A link's court comes first, and then the one that was played last.
pub var level: Level =
  address.linked_court else address.find_court(saved.progress.last) else levels.levels[0]

var history = undo.History<Game>.new()
pub var game = Game(@level.ruin.court)

// The way that the latest hint followed, from wherever the drums were then.
pub var hinted_way = List<Move>()

// A game is saved under the level's id, so it has to be a game of that level.
tested claim @game.start == @level.ruin.court

pub live is_won = @game.court.is_restored()

pub live can_undo = @history.can_undo()
pub live can_redo = @history.can_redo()

// Goes on from where this level was left, by making its moves again so that they can be undone.
pub fn resume(next: Level) {
  @level = next
  @game = Game(next.ruin.court)
  @history.clear()
  for move in saved.progress.resume(next.id, next.ruin.court).moves {
    @history.change(edit @game, it => it.play(move)) catch _ {
      panic("a game refused its own move")
    }
  }

  @hinted_way = saved.progress.hinted_way(next.id)
  motion.settle()
  saved.note_visit(next.id)
  if made.is_made(next.id) { saved.list(next.id) }
  address.show_court(next.id)
}

// Takes a level whose par has been found, if it's the one that's open.
pub fn settle(settled: Level) {
  if settled.id == @level.id { @level = settled }
}

// Returns false if there was nothing to do.
pub fn carry_out(act: Act) -> Bool {
  // With nothing to take back, saving would only wipe out another tab's game of this court.
  if act == :start_over and @game.moves.is_empty() { return false }

  before = copy @game
  if not acts.carry_out(act, edit @game, edit @history) { return false }
  saved.record(@level.id, @game, @hinted_way)
  motion.follow(@game.step_from(before), is_winning: @is_won)
  true
}

pub fn keep_hint(way: [Move]) {
  @hinted_way = way
  saved.keep_hint(@level.id, @game, way)
}
