import test_tabs { css }
import ./helpers { too_hard, too_hard_moves }
import ./page_helpers {
  click_each, draws, drop, finish_as, label_of, moves_made, open_page, play_moves, pull, refusal,
  remark, text_of, tile,
}

with test_tabs

test "a temple is built before the first move, and Undo and Redo cover both stages" {
  tab = open_page("/?workshop")
  click_each(tab, "Rubble, c1")
  expect refusal(tab) == "That would cover a column's base."
  click_each(tab, "White, c1")
  expect refusal(tab) == "A temple needs at least one column." and tab.is_disabled("Undo")
  click_each(tab, "Red, e1, Fewer files")
  expect refusal(tab) == "That would cut off a column's base." and text_of(tab, "output") == "5|5|3"
  click_each(tab, "Water, c3, Topple")
  play_moves(tab, "c1>c3")
  expect refusal(tab) == "No room to fall: there's water in the way."

  play_moves(tab, "e1>e3")
  click_each(tab, "Green, a1")
  expect refusal(tab).starts_with("Size, height and columns can be changed only before the first")
  expect label_of(tab, "a1") == "a1: clear"
  click_each(tab, "Rubble, Start over, a5")
  expect label_of(tab, "a5") == "a5: rubble" and refusal(tab) == ""
  click_each(tab, "Undo, Undo")
  expect label_of(tab, "a5") == "a5: clear"
    and draws(tab, ". . w1w2wc . r1 / . . . . r2 / . . . . rc")
  expect text_of(tab, ".pick[aria-pressed=true]") == "Topple"
  click_each(tab, "Undo, Undo, Undo, Redo")
  expect label_of(tab, "c3") == "c3: clear" and draws(tab, ". . w1w2wc . r1r2rc")
}

test "after the first move, the guidance says that the stones are locked and the ground isn't" {
  tab = open_page("/?workshop")
  play_moves(tab, "c1>c3")
  expect remark(tab).ends_with("The ground can still be changed.")
  for brush in ["Rubble", "Water", "Paving"] {
    tab.click(brush)
    expect remark(tab)
      == "Choose tiles for {brush.lower_ascii()}. Then choose Topple to go on, or Finish."
  }

  tab.click("Red")
  expect remark(tab).starts_with("Size, height and columns can be changed only before the first")
}

test "each size stops at its limits, and says why" {
  tab = open_page("/?workshop")
  for _ in 0..4 { click_each(tab, "More drums, Fewer files, More rows") }
  expect text_of(tab, "output") == "3|8|5" and refusal(tab) == "A court has 3 to 8 tiles each way."
  expect tab.count(css(".tile-button")) == 24 and draws(tab, ". . w1w2w3w4wc")
  for _ in 0..6 { click_each(tab, "More files, Fewer rows, Fewer drums") }
  expect text_of(tab, "output") == "8|3|2"
  expect refusal(tab) == "A column has 2 to 5 drums, counting its top."
}

test "columns are moved and taken away, tiles are paved again, and a reload keeps it all" {
  tab = open_page("/?workshop")
  click_each(tab, "Green, b2")
  expect refusal(tab) == "A column has to stand in the back row."
  click_each(tab, "b1, a1, White, c1, Water, b2, b3, Paving, b2")
  tab.reload()
  expect draws(tab, "g1g2gc") and tab.count(css(".base")) == 1
  expect label_of(tab, "b2") == "b2: clear" and label_of(tab, "b3") == "b3: water"
}

test "the court that's too hard for the search can be made by hand" {
  set_time_limit(120s)
  tab = open_page("/?workshop")
  for _ in 0..2 { click_each(tab, "More files, More rows, More drums") }
  click_each(tab, "White, a1, Red, d1, Green, g1, Topple")
  play_moves(tab, too_hard_moves)
  finish_as(tab, "")
  expect tab.address() == "/?court={too_hard()}"
}

test "a court can be made with the keys alone" {
  tab = open_page("/?workshop")
  tab.press_in("Fewer drums", "enter")
  for key in "2 left enter 5 right down enter t up left enter down enter f r enter".words() {
    tab.press(key)
  }

  expect text_of(tab, "h2") == "r" and draws(tab, "r1 . w1wc / rc . .")
  expect label_of(tab, "b2") == "b2: water"
}

test "the workshop's keys and its brush do nothing in a game" {
  tab = open_page("/?workshop")
  click_each(tab, "Water, Courts")
  tab.click(css("#court-3"))
  tab.press("f")
  expect remark(tab).starts_with("A line that rose")
  play_moves(tab, "b3<d3")
  expect moves_made(tab) == "1"
}

test "a finger builds by taps, and topples by a drag" {
  tab = open_page("/?workshop", size: (390, 844), has_touch_screen: true)
  tab.tap("Rubble")
  tab.tap(tile("a5"))
  for moves in ["0", "1"] {
    pull(tab, (182.7, -20.0), (280.0, 8.0), by_finger: true)
    drop(tab, by_finger: true)
    expect moves_made(tab) == moves
    tab.tap("Topple")
  }

  expect draws(tab, ". . w1 w2 wc") and label_of(tab, "a5") == "a5: rubble"
}
