import ./helpers { court_of, move_of }

test "a game's moves are counted, and a refused one leaves no trace" {
  var game = Game(court_of("w1 w2 wc"))
  game.play(move_of("c1<a1"))
  before = copy game
  expect game.play(move_of("c1>b1")) fails _
  expect game == before and game.court == court_of(". . wcw2w1") and game.moves.size == 1
}

test "a move, its Undo and its Redo are each one step, and anything else is a jump" {
  start = Game(court_of("w1 w2 wc"))
  var one = copy start
  one.play(move_of("a1<b1"))
  var two = copy one
  two.play(move_of("a1>b1"))
  expect one.step_from(start) == move_of("a1<b1") and start.step_from(one) == move_of("a1>b1")
  expect two.step_from(start) is none and start.step_from(two) is none
  expect one.step_from(one) is none
}
