// Shows the next move of a shortest way from wherever the player has got to.
import ./court { Court, Move }
import ./play
import ./solver { Outcome, Search }
import ./words

// The search holds no more positions than this, and spreads from this many in each frame.
const search_limit = 250_000
const effort = 400

data Hint { court: Court, outcome: Outcome }

var latest: Hint? = none

// A hint is only about the court that it was asked for.
live outcome: Outcome? = if @latest is some(hint) and hint.court == play.game.court {
  hint.outcome
} else {
  none
}

pub live is_searching = @outcome == :searching

// The first court shows its move without being asked, since that's how the gesture is taught.
pub live suggestion: Move? = match @outcome {
  some(:found(route)) => route.first()
  else => if play.level.id == "1" and play.game.moves.is_empty() {
    play.level.solution.first()
  } else {
    none
  }
}

pub live remark: Text? = match @outcome {
  none => none
  some(:searching) => "Looking for the shortest way from here…"
  some(:gave_up) => "The way back is too long to see from here. Undo a few moves, or start over."
  some(:found(route)) => route.first().map(move => words.advise(move, route.size, play.game.court))
}

pub action ask() {
  restart if running

  if play.is_won or (@outcome is not none and not @is_searching) { return }
  court = copy play.game.court
  var search = Search(court, search_limit)
  @latest = Hint { court, outcome: search.advance(effort) }
  while @is_searching {
    _ = await Window.next_frame()
    @latest = Hint { court, outcome: search.advance(effort) }
  }
}

// Drops the hint once the drums have moved, so that it doesn't come back with an Undo.
task forget {
  run while @latest is not none and @outcome is none

  ask.stop()
  @latest = none
}
