import json
import ./helpers { court_of, move_of }

fn game_of(rows: Str, moves: Str) -> Game {
  Game.replay(court_of(rows), moves.words().list().map(move_of))
}

// Players have this in their browsers, so a later page has to go on reading it.
const published =
  `{"best":{"2":4},"unfinished":{"3":"a1<b1 a1>b1 c1<b1"},"last":"3","is_muted":true}`

test "what the published page saved is read, and written as it was with the newer fields added" {
  progress = json.decode<Progress>(published)
  game = progress.resume("3", court_of("Ww1 w2 wc"))
  expect game.court == court_of("Ww1 . wcw2") and game.moves.size == 3
  expect progress.best.get("2") == 4 and progress.last == "3" and progress.is_muted

  var again = Progress { last: "3", is_muted: true }
  again.record("3", game)
  again.record("2", game_of("W wcw1", "b1>a1 b1<a1 b1>a1 a1<b1"))
  expect json.encode(again) == published
    .replace(`"last"`, `"hinted":{},"last"`)
    .replace("true", `true,"is_afresh":false,"listed":{}`)
}

test "a game that's won or taken back to its start is no longer kept" {
  var progress = Progress()
  progress.record("1", game_of("Ww1 wc", "b1<a1"))
  expect progress.unfinished.keys() == ["1"]
  progress.record("1", game_of("Ww1 wc", each("", "b1<a1 b1>a1 a1<b1")))
  expect progress.unfinished.is_empty()
}

test "whatever text was saved, the court opens" (text: Text) {
  start = court_of("Ww1 w2 wc")
  progress = Progress { unfinished: Map.of([text], saved => ("1", saved)) }
  expect progress.resume("1", start).start == start
}

test "a hint's way is kept beside its own game, until that's won" {
  (game, other) = (game_of("Ww1 wc", "b1<a1"), game_of("Ww1 wc", ""))
  way = ["b1>a1", "a1<b1"].map(move_of)
  var progress = Progress()
  progress.record("1", game)
  progress.keep_hint("1", game, way)
  progress.keep_hint("1", other, way[1..])
  expect progress.hinted_way("1") == way and progress.hinted_way("2") == []

  progress.keep_hint("1", game_of("Ww1 wc", "b1<a1 b1>a1 a1<b1"), way)
  expect progress.hinted.is_empty()
}
