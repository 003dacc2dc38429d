// The game and the workshop take turns on one board.
import test_tabs
import ./page_helpers { choose_court, enter_workshop, label_of, moves_made, open_page, play_moves }

with test_tabs

test "a game and the draft each have their own Undo, and only the draft's outlasts a visit" {
  tab = open_page("/?court=3")
  play_moves(tab, "b3<d3")
  tab.click("Start over")
  enter_workshop(tab)
  play_moves(tab, "c1>c3")
  tab.click("Start over")
  choose_court(tab, 3)
  expect moves_made(tab) == "0" and tab.is_disabled("Undo")
  enter_workshop(tab)
  tab.click("Undo")
  expect moves_made(tab) == "1" and label_of(tab, "c3") == "c3: white top"
}

test "Ctrl+Z and Ctrl+Shift+Z are Undo and Redo, in a game and in the workshop" {
  (address, move) = each(("/?court=3", "b3<d3"), ("/?workshop", "c1>c3"))
  tab = open_page(address)
  play_moves(tab, move)
  tab.press("ctrl+z")
  expect moves_made(tab) == "0"
  tab.press("ctrl+shift+z")
  expect moves_made(tab) == "1"
}
