import ./helpers { ruin_of }
import ./solver { solve }

// Links and scores depend on these, so if one differs, mend the code. There's one of each temple
// here, and test/addresses.stet has the rest.
test "an address opens the court that it always has" {
  (id, par, rows) = each(
    ("quake-1", 7, "Ww1 . Rwc w2 Gg1 / . r1 r2 . g2 / . . rc . gc / . # . . . / . . . . ."),
    ("quake-2", 8, ". W . R . / r1 w2 w1 r2 . / . wc . rc . / . . . . . / . . . . ."),
    ("quake-4", 7, ". W r2 Rr1 . / w1 . r3w2 . . / . w3 rc . . / . wc # . ~ / . . . . ."),
    ("quake-9999", 7, "Ww1 . Rgc g2 Gg1 / w2 . . r1 . / wc r2 rc . . / . # . # . / . # . . ."),
    (
      "2027-01-08",
      7,
      ". W r3rc . R . / w1 w2 r2 . . # / . w3 r1 . . . / . wc . . . . / . . . . . ~",
    ),
    ("2028-02-29", 7, "rc W . R . / r3 . ~ . . / r2 w3w2 . w1 . / r1 wc # . . / . . . . ."),
    (
      "2100-03-01",
      7,
      ". Ww1 w2 w3 R . / . . . r1 r2wc . / . . . . . . / . . . . rc # / . . . . r3 .",
    ),
    ("9999-12-31", 7, ". W . R . / w1 w2 . . . / ~ r1 r2 r3 . / . wcw3 . rc . / . . ~ . #"),
    (
      "0000-01-01",
      7,
      ". Ww1 w2 Rgc g2 Gg1 . / . . r1 . . . . / ~ wc r2 rc . . . / . . . . # . . / ~ . . . . . .",
    ),
  )
  expect find(id)?.ruin == ruin_of(rows) and find(id)?.par == Par { moves: par, is_fewest: true }
}

// Otherwise one court would have its scores under several ids.
test "another spelling of a number opens the same earthquake, under its usual id" {
  expect find(each("quake-07", "quake-+7")) == numbered(7) and numbered(7).id == "quake-7"
}

test "an earthquake can be run backward, in no fewer moves than its par, which isn't trivial" {
  set_time_limit(120s)
  for number in 1..=60 {
    level = numbered(number)
    var court = copy level.ruin.court
    for move in level.solution { court.play(move) }
    expect court.is_restored() and level.solution.size >= 6
    expect solve(level.ruin.court, limit: 100_000)?.size == level.par?.moves
  }
}

test "each day has its own court" {
  (today, tomorrow) = (find("2027-01-08"), find("2027-01-09"))
  expect today?.name == "Earthquake of January 8" and today?.id == "2027-01-08"
  expect today == find("2027-01-08") and today?.ruin != tomorrow?.ruin
}

test "the first and the last of each kind of id are courts" {
  id = each("quake-1", "quake-9999", "0000-01-01", "9999-12-31")
  expect find(id)?.id == id
}

test "other ids aren't" {
  expect find(each("", "7", "quake-", "quake-0", "quake-10000", "quake--3", "2027-02-30")) is none
}

test "two days may have the same ruin, since their addresses can't change" {
  (first, second) = (find("2027-01-02"), find("2027-02-11"))
  expect first is not none and first?.ruin == second?.ruin
}
