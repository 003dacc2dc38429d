import test_tabs { BrowserTab, becomes_true, css, open_tab, wait }
import ./drums { Drum }
import ./helpers { all_moves, played, wander }
import ./levels { Level, levels }
import ./notation { write_moves }
import ./page_helpers { moves_made, open_page, play_moves, remark }
import ./quake

with test_tabs

test "a hint gives the shortest way from where the player is, and goes when they move" {
  tab = open_tab("/?court=3")
  expect tab.count(css(".hint")) == 0
  tab.click("Hint")
  expect remark(tab) == "Drag the white I to the white top. From here it takes 3 moves."
  expect tab.count(css(".hinted")) == 3 and moves_made(tab) == "0"

  play_moves(tab, "d3<c3")
  expect tab.count(css(".hint")) == 0 and remark(tab).starts_with("A line that rose")
  tab.press("h")
  expect remark(tab)
    == "Topple the stack under the white II to the west. From here it takes 4 moves."

  play_moves(tab, "d3>c3 b3<d3 b3>b1")
  tab.click("Hint")
  expect remark(tab) == "Drag the white top to the white I. That's the last move."
}

test "a hint's arrow runs from the drum that's held to where it ends up" {
  tab = open_tab("/?court=2")
  tab.click("Hint")
  path = tab.attribute(css(".hint .dashes"), "d") else ""
  expect path.starts_with("M 365.4 -31.3 ") and path.ends_with(" 91.4 -7.8")
}

test "the first court shows its move unasked" {
  tab = open_tab("/")
  path = tab.attribute(css(".hint .dashes"), "d") else ""
  expect path.starts_with("M 60.7 190.3 ") and path.ends_with(" 182.7 -82.5")
}

test "a long search ends, even if it's asked for twice" {
  tab = open_tab("/?court=18")
  tab.click("Hint")
  tab.click("Hint")
  expect remark(tab).starts_with("Looking")
  expect becomes_true(10s, () => remark(tab).ends_with("From here it takes 11 moves."))
}

test "a search is dropped when a move is made, and doesn't come back with Undo" {
  tab = open_tab("/?court=18")
  tab.click("Hint")
  play_moves(tab, "a2<a3")
  tab.click("Undo")
  wait(5s)
  expect remark(tab).starts_with("Twelve drums") and tab.count(css(".hint")) == 0
}

// A hint as the player reads it.
data Reading { move: Move, number: Int, is_exact: Bool }

fn name_of(drum: Drum) -> Text {
  "{drum.stone.name} {["I", "II", "III", "IV", "top"][Int(drum.cut)]}"
}

fn deed(move: Move, court: Court) -> Text {
  stack = court.stack(move.line.foot)
  top = name_of(stack[stack.size - 1])
  match move.motion {
    :fall => "Topple the stack under the {top} to the {move.line.direction().name}. "
    :rise => "Drag the {name_of(court.stack(move.line.tip)[0])} to the {top}. "
  }
}

// Panics unless the page names and marks a move that the rules allow in this court.
fn read_hint(tab: BrowserTab, court: Court) -> Reading {
  tab.click("Hint")

  // A search that gives up has had some three seconds of frames.
  expect becomes_true(5s, () => not remark(tab).starts_with("Looking"))
  said = remark(tab)
  move = all_moves(court).first_where(it => said.starts_with(deed(it, court))) else panic("{said}")
  expect tab.count(css(".hint")) == 1 and tab.count(css(".hinted")) == move.line.length()

  ending = said[deed(move, court).size..]
  if ending == "That's the last move." { return Reading { move, number: 1, is_exact: true } }
  number = ending.words().list().filter_map(word => word.to_int()).first() else panic("{said}")
  is_exact = ending == "From here it takes {number} moves."
  expect is_exact or ending == "From here it takes at most {number} moves."
  Reading { move, number, is_exact }
}

// Returns each hint on the way to the temple, and expects its number to be lower than the last.
fn follow_hints(tab: BrowserTab, from: Court) -> List<Reading> {
  var court = from, hints = List<Reading>()
  while not court.is_restored() {
    hint = read_hint(tab, court)
    expect hints.all(earlier => hint.number < earlier.number)
    play_moves(tab, write_moves([hint.move]))
    court.play(hint.move)
    hints.push(hint)
  }

  expect tab.is_visible("Every column stands on its base again.")
  hints
}

// Plays these moves in the last court, where a search is likeliest to give up.
fn stray(moves: Str) -> (BrowserTab, Court) {
  tab = open_page("/?court=18", pace: :animated(2), is_muted: true)
  play_moves(tab, moves)
  tab.set_frame_rate(60)
  (tab, played(levels[17].ruin.court, moves))
}

test "hints lead home from two stray moves that are too many for the search" {
  set_time_limit(180s)
  (tab, court) = stray("b2<a2 e3<e2")
  hints = follow_hints(tab, court)
  expect hints[0].number == 13 and not hints[0].is_exact and hints[1].is_exact
  expect moves_made(tab) == "15"
}

test "hints lead home from ten stray moves and a reload" {
  set_time_limit(240s)
  (tab, court) = stray("d1<d4 a3<a4 b2<a2 d1>d4 a3>a2 d3<d2 c3<c4 a3<a2 e3<e2 a3>a2")
  tab.reload()
  hints = follow_hints(tab, court)
  expect hints[0].number <= 21 and hints.size <= hints[0].number
  expect moves_made(tab) == "{10 + hints.size}"
}

// The first hints are the ones where the search gives up, or is on the edge of doing so.
fn expect_nearer_each_time(level: Level, moves: [Move]) {
  games = `{"` + level.id + `": "` + write_moves(moves) + `"}`
  progress = `{"is_muted": true, "unfinished": ` + games + `}`
  tab = open_page("/?court={level.id}", progress: progress, pace: :animated(60))
  var court = played(level.ruin.court, write_moves(moves)), most = level.solution.size + moves.size
  for _ in 0..3 {
    hint = read_hint(tab, court)
    expect hint.number <= most
    most = hint.number - 1
    tab.reload()
    play_moves(tab, write_moves([hint.move]))
    court.play(hint.move)
    tab.reload()
  }
}

test "wherever a player has wandered, each hint has a move and a lower number, across reloads" {
  set_time_limit(180s)
  (id, length) = each(("15", 40), ("17", 40), ("18", 7), ("18", 300), ("quake-9999", 60))
  level = levels.first_where(it => it.id == id) else quake.numbered(9999)
  expect_nearer_each_time(level, wander(level.ruin.court, length, length))
}

// The search finds a way of 14 moves from here, but gives up after the first of them.
const on_the_edge = "d4<d3 a2<a3 c3<c4"

type Interruption = nothing | reloads | other_court | other_tab | full_storage

test "a way that was shown isn't lost when the next search gives up" {
  set_time_limit(180s)
  interruption = each(Interruption.all)
  (tab, court) = stray(on_the_edge)
  if interruption == :full_storage { tab.set_storage_full(true) }
  first = read_hint(tab, court)
  expect first.number == 14 and first.is_exact
  if interruption == :reloads { tab.reload() }
  if interruption == :other_tab { start_over_and_ask(open_tab("/?court=18")) }
  play_moves(tab, write_moves([first.move]))
  if interruption == :other_court {
    tab.visit("/?court=3")
    tab.click("Hint")
  }

  if interruption is :reloads | :other_court | :other_tab { tab.visit("/?court=18") }
  second = read_hint(tab, court.after(first.move))
  expect second.number == 13 and not second.is_exact
}

fn start_over_and_ask(tab: BrowserTab) {
  tab.click("Start over")
  expect read_hint(tab, levels[17].ruin.court).number == 11
}
