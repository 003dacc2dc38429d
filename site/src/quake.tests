import ./solver { Search }

test "an earthquake can be run backward, in no fewer moves than its par, which isn't trivial" {
  set_time_limit(120s)
  for number in 1..=60 {
    level = numbered(number)
    var court = copy level.ruin.court, search = Search(level.ruin.court, 100_000)
    for move in level.solution { court.play(move) }
    expect court.is_restored() and level.par() >= 6
    expect search.advance(100_000) is :found(route) and route.size == level.par()
  }
}

test "each day has its own court" {
  (today, tomorrow) = (find("2027-01-08"), find("2027-01-09"))
  expect today?.name == "Earthquake of January 8" and today?.id == "2027-01-08"
  expect today == find("2027-01-08") and today?.ruin != tomorrow?.ruin
}

test "the first and the last of each kind of id are courts" {
  id = each("quake-1", "quake-9999", "0000-01-01", "9999-12-31")
  expect find(id)?.id == id
}

test "other ids aren't" {
  expect find(each("", "7", "quake-", "quake-0", "quake-10000", "quake--3", "2027-02-30")) is none
}
