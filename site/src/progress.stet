// What's remembered between visits. Both maps go by a level's id.
import json { Json }
import ./game { Game }
import ./notation

pub data Progress {
  // The fewest moves in which each temple has been restored.
  best: Map<Text, Int> = Map(),
  // The moves of each game that was left part of the way through.
  unfinished: Map<Text, Text> = Map(),
  last: Text = "",
  is_muted: Bool = false,
}

Progress is Json

pub fn Progress.record(edit self, id: Str, game: Game) {
  // No record is ever lost or made worse, and only a restored temple sets one.
  claim every level, moves in old @best { @best.get(level) is some(now) and now <= moves }
  claim every level, moves in @best {
    old @best.get(level) == moves
      or (level == id and game.court.is_restored() and moves == game.moves.size)
  }

  claim if game.court.is_restored() { @best.get(id) is some(now) and now <= game.moves.size }

  is_won = game.court.is_restored()
  if is_won {
    @best[id] = min(game.moves.size, @best.get(id) else game.moves.size)
  }

  if is_won or game.moves.is_empty() {
    _ = @unfinished.swap_remove(id)
  } else {
    @unfinished[id] = notation.write_moves(game.moves)
  }
}
