// Shows the next move from wherever the player has got to, by a shortest way if one can be found.
import ./court { Court, Move }
import ./play
import ./solver { Search }
import ./ways
import ./words

// The search holds no more positions than this, and spreads from this many in each frame.
const search_limit = 250_000
const effort = 400

type Answer = searching | ready(way: List<Move>, is_shortest: Bool)

data Hint { court: Court, answer: Answer }

var latest: Hint? = none

// A hint is only about the court that it was asked for.
live answer: Answer? = if @latest is some(hint) and hint.court == play.game.court {
  hint.answer
} else {
  none
}

pub live is_searching = @answer == :searching

// The first court shows its move without being asked, since that's how the gesture is taught.
pub live suggestion: Move? = match @answer {
  some(:ready(way, _)) => way.first()
  else => if play.level.id == "1" and play.game.moves.is_empty() {
    play.level.solution.first()
  } else {
    none
  }
}

pub live remark: Text? = match @answer {
  none => none
  some(:searching) => "Looking for the shortest way from here…"
  some(:ready(way, is_shortest)) =>
    way.first().map(move => words.advise(move, way.size, is_shortest, play.game.court))
}

pub action ask() {
  restart if running

  if play.is_won or (@answer is not none and not @is_searching) { return }
  court = copy play.game.court
  @latest = Hint { court, answer: :searching }
  var search = Search(court, search_limit), outcome = search.advance(effort)
  while outcome == :searching {
    _ = await Window.next_frame()
    outcome = search.advance(effort)
  }

  found: List<Move>? = if outcome is :found(route) { route } else { none }
  way = ways.choose(play.game, play.level.solution, play.hinted_way, found)
  play.keep_hint(way)
  @latest = Hint { court, answer: :ready(way, found == way) }
}

// Drops the hint once the drums have moved, so that it doesn't come back with an Undo.
task forget {
  run while @latest is not none and @answer is none

  ask.stop()
  @latest = none
}
