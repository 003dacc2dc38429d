// The game that's being played.
import router
import ./court { Move }
import ./game { Game }
import ./levels { Level, levels }
import ./motion

pub var level: Level = levels[(router.query("court")?.to_int() else 1) - 1]
pub var game = Game(@level.ruin.court)

pub live is_won = @game.court.is_restored()

pub fn make(move: Move) {
  @game.play(move)
  motion.show(move)
}
