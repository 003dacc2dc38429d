import random
import test_tabs { becomes_true, css, open_tab, wait }
import ./helpers { all_moves }
import ./levels { levels }
import ./notation { write_moves }
import ./page_helpers { moves_made, play_moves, remark }

with test_tabs

test "a hint gives the shortest way from where the player is, and goes when they move" {
  tab = open_tab("/?court=3")
  expect tab.count(css(".hint")) == 0
  tab.click("Hint")
  expect remark(tab) == "Drag the white I to the white top. From here it takes 3 moves."
  expect tab.count(css(".hinted")) == 3 and moves_made(tab) == "0"

  play_moves(tab, "d3<c3")
  expect tab.count(css(".hint")) == 0 and remark(tab).starts_with("A line that rose")
  tab.press("h")
  expect remark(tab)
    == "Topple the stack under the white II to the west. From here it takes 4 moves."

  play_moves(tab, "d3>c3 b3<d3 b3>b1")
  tab.click("Hint")
  expect remark(tab) == "Drag the white top to the white I. That's the last move."
}

test "a hint's arrow runs from the drum that's held to where it ends up" {
  tab = open_tab("/?court=2")
  tab.click("Hint")
  path = tab.attribute(css(".hint .dashes"), "d") else ""
  expect path.starts_with("M 365.4 -31.3 ") and path.ends_with(" 91.4 -7.8")
}

test "the first court shows its move unasked" {
  tab = open_tab("/")
  path = tab.attribute(css(".hint .dashes"), "d") else ""
  expect path.starts_with("M 60.7 190.3 ") and path.ends_with(" 182.7 -82.5")
}

test "a long search ends, even if it's asked for twice" {
  tab = open_tab("/?court=18")
  tab.click("Hint")
  tab.click("Hint")
  expect remark(tab).starts_with("Looking")
  expect becomes_true(10s, () => remark(tab).ends_with("From here it takes 11 moves."))
}

test "a search is dropped when a move is made, and doesn't come back with Undo" {
  tab = open_tab("/?court=18")
  tab.click("Hint")
  play_moves(tab, "a2<a3")
  tab.click("Undo")
  wait(5s)
  expect remark(tab).starts_with("Twelve drums") and tab.count(css(".hint")) == 0
}

test "a player who has wandered too far is told so" {
  set_time_limit(120s)
  var court = copy levels[17].ruin.court, dice = random.new(1), wandering = List<Move>()
  for _ in 0..300 {
    move = dice.choice(all_moves(court)) else panic("there's no move")
    court.play(move)
    wandering.push(move)
  }

  tab = open_tab("/")
  saved_text = `{"unfinished": {"18": "` + write_moves(wandering) + `"}}`
  tab.store(:local, "columns-that-fall-upward", saved_text)
  tab.visit("/?court=18")
  tab.click("Hint")
  expect becomes_true(60s, () => remark(tab).starts_with("The way back is too long"))
  expect moves_made(tab) == "300" and tab.count(css(".hint")) == 0
}
