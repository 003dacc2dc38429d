import test_tabs { css, open_tab, wait }
import ./page_helpers { click_tiles, draws, moves_made, position }

with test_tabs

test "a falling drum passes between its two places" {
  tab = open_tab("/?court=2")
  click_tiles(tab, "e1 d1")
  wait(500ms)
  (x, y) = position(tab, ".drums .cut-first")
  expect 100.0 < x < 350.0 and y < 20.0
  wait(300ms)
  expect tab.count(css(".dust")) == 1
  wait(300ms)
  expect draws(tab, ". w1 w2 w3 wc") and tab.count(css(".dust")) == 0
}

test "a move can be made while the last one is still in the air" {
  tab = open_tab("/?court=2")
  click_tiles(tab, "e1 d1")
  wait(200ms)
  click_tiles(tab, "e1 d1")
  wait(2s)
  expect draws(tab, ". w1 w2 w3wc") and moves_made(tab) == "2"
}

test "with reduced motion, the drums are in their new places at once" {
  tab = open_tab("/?court=2")
  tab.set_reduced_motion(true)
  click_tiles(tab, "e1 d1")
  expect draws(tab, ". w1 w2 w3 wc")
}
