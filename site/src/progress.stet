// What's remembered between visits. The maps go by a level's id.
import json { Json }
import ./court { Court, Move }
import ./game { Game }
import ./notation
import ./rating { Par }

pub type Progress {
  // The fewest moves in which each temple has been restored.
  pub readonly best: Map<Text, Int> = Map(),
  // The moves of each game that was left part of the way through.
  unfinished: Map<Text, Text> = Map(),
  // The way that the latest hint followed in each game, which the next hint mustn't be worse than.
  hinted: Map<Text, Text> = Map(),
  pub last: Text = "",
  pub is_muted: Bool = false,
  // This took the place of a text that couldn't be read, and the player is still being told so.
  pub is_afresh: Bool = false,
  // The made courts that are listed, in the order of their last opening, with any par that's known.
  pub readonly listed: Map<Text, Par?> = Map(),
}
  // No record is ever lost or made worse.
  claim every method {
    every level, moves in old @best { @best.get(level) is some(now) and now <= moves }
  }

pub Progress is Json

pub fn Progress.new() -> Progress { Progress {} }

pub fn Progress.record(edit self, id: Str, game: Game) {
  // Only a restored temple sets a record.
  claim every level, moves in @best {
    old @best.get(level) == moves
      or (level == id and game.court.is_restored() and moves == game.moves.size)
  }

  claim if game.court.is_restored() { @best.get(id) is some(now) and now <= game.moves.size }

  // The player comes back to the very game that they left, or to a new one if they had won it.
  claim if notation.has_named_tiles(game.start) and not game.court.is_restored() {
    identical(@resume(id, game.start), game)
  }

  claim if game.court.is_restored() { identical(@resume(id, game.start), Game(game.start)) }

  // Other courts' games are left alone, and so are the settings.
  claim every level: Text {
    level == id or @unfinished.get(level) == old @unfinished.get(level)
  }

  claim @last == old @last and @is_muted == old @is_muted

  is_won = game.court.is_restored()
  if is_won {
    @best[id] = min(game.moves.size, @best.get(id) else game.moves.size)
  }

  if is_won or game.moves.is_empty() {
    _ = @unfinished.swap_remove(id)
  } else {
    @unfinished[id] = notation.write_moves(game.moves)
  }
}

// The game to go on with. What's saved may have been damaged, so the rules judge each move again.
pub fn Progress.resume(self, id: Str, start: Court) -> Game {
  Game.replay(start, notation.read_moves(@unfinished.get(id) else "") else [])
}

// A way is only kept beside its own game, and another tab may have saved a different one since.
pub fn Progress.keep_hint(edit self, id: Str, game: Game, way: [Move]) {
  claim identical(self, Progress { ..old self, hinted: @hinted })
  claim every level: Text { level == id or @hinted.get(level) == old @hinted.get(level) }

  is_won = game.court.is_restored()
  if not is_won and (@unfinished.get(id) else "") != notation.write_moves(game.moves) { return }
  if is_won or way.is_empty() {
    _ = @hinted.swap_remove(id)
  } else {
    @hinted[id] = notation.write_moves(way)
  }
}

pub fn Progress.hinted_way(self, id: Str) -> List<Move> {
  notation.read_moves(@hinted.get(id) else "") else []
}

// Puts a made court at the end of the list, whether or not it was there before.
pub fn Progress.list(edit self, id: Str) {
  claim identical(self, Progress { ..old self, listed: @listed })
  claim @listed.keys() == old @listed.keys().filter(other => other != id) + [id]

  par = @listed.get(id) else none
  @unlist(id)
  @listed[id] = par
}

pub fn Progress.unlist(edit self, id: Str) {
  // Its score and its game are kept.
  claim identical(self, Progress { ..old self, listed: @listed })
  claim @listed.keys() == old @listed.keys().filter(other => other != id)

  @listed.retain((other, _) => other != id)
}

// The court may have been removed while its par was being searched for.
pub fn Progress.keep_par(edit self, id: Str, par: Par?) {
  claim identical(self, Progress { ..old self, listed: @listed })
  claim @listed.keys() == old @listed.keys()

  if @listed.has(id) { @listed[id] = par }
}
