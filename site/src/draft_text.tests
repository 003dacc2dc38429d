import ./helpers { draft_of }

// The first of these is what was saved before the ground could be changed after a move.
test "a saved draft is spelled as it always has been" {
  (text, steps) = each(
    ("BQUDAwAAAWACAhJSAlpvw6s", "a5~ c1>c3 c3<c1"),
    ("BQUDAwAAAWABAhJab8Or a5. c3<c1 c2# c2~", "a5~ c1>c3 a5. c3<c1 c2# c2~"),
  )
  expect write(draft_of(steps), "Zoë") == text
  (draft, name) = read(text) else panic("it didn't open")
  expect draft == draft_of(steps) and name == "Zoë"
}

test "a saved draft with a step that the workshop would refuse doesn't open" {
  code = write(draft_of("c1>c3"), "")
  expect read("{code} {each("c2#", "c1~", "h8#", "a9#", "a5", "#", "c3<c1 d3# c3>e3")}") is none
}
