import ./helpers { draft_of, move_of, ruin_of, spot_of, step_of }
import ./notation { write_moves }

test "size, height and columns can be changed only before the first move, even if it stands again" {
  var draft = draft_of(each("c1>c3", "c1>c3 c1<c3"))
  change = each(Change.files(6), :rows(6), :height(4), :column(:red, spot_of("e1")))
  expect draft.change(change) fails Objection.already_toppled
  draft.start_over()
  draft.change(change)
  expect draft.design == Design.first().after(change)
  expect draft.change(:files(2)) fails Objection.flawed(:size)
}

test "the ground changes round the drums, but not under one or on a base" {
  var draft = draft_of("c1>c3 c3<c1 c2# a5# a5~ b5~ b5.")
  expect draft.temple.with_court(draft.court)
    == ruin_of(". . W . . / . . # . . / . . wcw2w1 . . / . . . . . / ~ . . . .")
  expect draft.apply(step_of("c3~")) fails Objection.drum_in_the_way
  expect draft.apply(step_of("c1#")) fails Objection.flawed(:base_covered)
  expect draft.apply(step_of("f1#")) fails Objection.flawed(:stray_obstacle)
}

test "a change that leaves the ground as it was is no step" {
  expect draft_of("c1>c3 a5~ {each("a5~", "b5.", "c1.", "c2.")}") == draft_of("c1>c3 a5~")
}

test "the 51st move is refused" {
  var draft = draft_of("c1>c3 c1<c3 ".repeat(25))
  expect draft.play(move_of("c1>c3")) fails Objection.too_many_moves
}

fn way_home_after(steps: Str) -> Text {
  write_moves(draft_of(steps).way_home() else return "blocked")
}

test way_home_after {
  "c1>c3 c1<c3"               => ""
  "c1>c3 c3<c1 c3>e3"         => "c3<e3 c3>c1 c1<c3"
  "c1>c3 c1<c3 c1>a1"         => "c1<a1"
  "c1>c3 c2<c3 c2>c3 c3<c1"   => "c3>c1 c1<c3"
  "c1>c3 c3<c1 c2#"           => "blocked"
  "c1>c3 c3<c1 c2# c2."       => "c3>c1 c1<c3"
  "c1>c3 c1<c3 c2~ c1>a1"     => "c1<a1"
  "c2# c1>a1 c1<a1 c2. c1>c3" => "c1<c3"
}
