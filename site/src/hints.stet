// Shows the next move from wherever the player has got to, by a shortest way if one can be found.
import ./court { Court, Move }
import ./play
import ./scene
import ./searching
import ./ways
import ./words

type Answer = searching | ready(way: List<Move>, is_shortest: Bool)

data Hint { level_id: Text, court: Court, answer: Answer }

var latest: Hint? = none

// A hint is only about the court that it was asked for. Two makers may leave the same ruin by
// different ways, so the level has to be the same too.
live answer: Answer? = if @latest is some(hint)
    and scene.is_playing(hint.level_id)
    and hint.court == play.game.court {
  hint.answer
} else {
  none
}

pub live is_searching = @answer == :searching

// The first court shows its move without being asked, since that's how the gesture is taught.
pub live suggestion: Move? = match @answer {
  some(:ready(way, _)) => way.first()
  else => if scene.is_playing("1") and play.game.moves.is_empty() {
    play.level.solution.first()
  } else {
    none
  }
}

pub live remark: Text? = match @answer {
  none => none
  some(:searching) => "Looking for the shortest way from here…"
  some(:ready(way, is_shortest)) =>
    way.first().map(move => words.advise(move, way.size, is_shortest, play.game.court))
}

pub action ask() {
  restart if running

  if play.is_won or (@answer is not none and not @is_searching) { return }
  court = copy play.game.court
  @latest = Hint { level_id: play.level.id, court, answer: :searching }

  // Until then, the level's solution may be longer than its par.
  while play.level.par is none { _ = await Window.next_frame() }

  found = await searching.shortest_way(court)
  way = ways.choose(play.game, play.level.solution, play.hinted_way, found)
  play.keep_hint(way)
  @latest = Hint { level_id: play.level.id, court, answer: :ready(way, found == way) }
}

// Drops the hint once the drums have moved, so that it doesn't come back with an Undo.
task forget {
  run while @latest is not none and @answer is none

  ask.stop()
  @latest = none
}
