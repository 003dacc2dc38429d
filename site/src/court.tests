import ./helpers { court_of, played, spot_of }

test "a stack falls with its bottom drum nearest, whichever way it goes" {
  expect played(court_of("w1w2wc . . ."), "a1>c1") == court_of("w1 w2 wc .")
  expect played(court_of(". . w1w2wc"), "c1>a1") == court_of("wc w2 w1")
  expect played(court_of("r1wc / ."), "a1>a2") == court_of("r1 / wc")
  expect played(court_of(". / r1wc"), "a2>a1") == court_of("wc / r1")
}

test "a line rises on either end, with the nearest drum at the bottom" {
  expect played(court_of("w1 w2 wc"), "a1<c1") == court_of("w1w2wc . .")
  expect played(court_of("w1 w2 wc"), "c1<a1") == court_of(". . wcw2w1")
}

test "part of a line can rise" {
  expect played(court_of("w1 w2 w3 wc"), "b1<c1") == court_of("w1 w2w3 . wc")
}

test "a crossing line steals a drum, and leaves the other line broken" {
  after = played(court_of(". r1 . / w1 rc wc"), "b1<b2")
  expect after == court_of(". r1rc . / w1 . wc")
  expect played(after, "a2<c2") fails Refusal.broken_line(Spot { x: 1, y: 1 })
}

test "a gap, an obstacle or a standing stack breaks a line" {
  middle = each(".", "#", "~", "r1rc")
  expect played(court_of("w1 {middle} wc"), "a1<c1") fails Refusal.broken_line(Spot { x: 1, y: 0 })
}

test "a fall is refused by whatever is in its way" {
  last = each("#", "~", "r1", "r1rc", "")
  expect played(court_of("w1w2wc . {last}"), "a1>c1") fails Refusal.no_room(Spot { x: 2, y: 0 })
}

test "a stack falls whole, or not at all" {
  expect played(court_of("w1w2wc . . ."), "a1>b1") fails Refusal.wrong_height
  expect played(court_of("w1w2wc . . ."), "a1>d1") fails Refusal.wrong_height
}

test "a drum may land on any base" {
  expect played(court_of("w1wc R"), "a1>b1").height(spot_of("b1")) == 1
}

expect court_of("Ww1w2wc . Rr1r2rc").is_restored()

test "a temple isn't restored while anything is out of place" {
  rows = each(
    "Ww2w1wc . Rr1r2rc",
    "Ww1wcw2 . Rr1r2rc",
    "Ww1r2wc . Rr1w2rc",
    "Rw1w2wc . Wr1r2rc",
    "W w1w2wc Rr1r2rc",
    "Ww1wc w2 Rr1r2rc",
    "Ww1w2 wc Rr1r2rc",
  )
  expect not court_of(rows).is_restored()
}
