import ./helpers { draft_of, move_of, spot_of }
import ./notation { write_moves }

test "the temple can be changed only before the first move, even if it stands again" {
  var draft = draft_of(each("c1>c3", "c1>c3 c1<c3"))
  rubble = Change.ground(spot_of("a5"), :rubble)
  expect draft.change(rubble) fails Objection.already_toppled
  draft.start_over()
  draft.change(rubble)
  expect draft.temple.obstacles.keys() == [spot_of("a5")]
  expect draft.change(:files(2)) fails Objection.flawed(:size)
}

test "the 51st move is refused" {
  var draft = draft_of("c1>c3 c1<c3 ".repeat(25))
  expect draft.play(move_of("c1>c3")) fails Objection.too_many_moves
}

fn way_home_after(moves: Str) -> Text { write_moves(draft_of(moves).way_home()) }

test way_home_after {
  "c1>c3 c1<c3"             => ""
  "c1>c3 c3<c1 c3>e3"       => "c3<e3 c3>c1 c1<c3"
  "c1>c3 c1<c3 c1>a1"       => "c1<a1"
  "c1>c3 c2<c3 c2>c3 c3<c1" => "c3>c1 c1<c3"
}
