import test_tabs { css, open_tab, wait }
import ./page_helpers { click_tiles, draws, moves_made, position, remark, tile }

with test_tabs

const headstand = ". . . . wcw3w2w1"

test "a stack falls toward the tile that's clicked, and the line rises on the drum that is" {
  tab = open_tab("/?court=2")
  expect draws(tab, headstand)
  click_tiles(tab, "e1 d1")
  wait(2s)
  expect draws(tab, ". w1 w2 w3 wc") and moves_made(tab) == "1"
  click_tiles(tab, "b1 d1")
  wait(2s)
  expect draws(tab, ". . . w3w2w1 wc") and moves_made(tab) == "2"
}

test "a held drum has a badge on each drum that its line can rise on" {
  tab = open_tab("/?court=3")
  click_tiles(tab, "d3")
  expect tab.count(css(".badge-mark.rise")) == 2
  expect remark(tab).starts_with("Choose the drum that will be at the bottom")
  click_tiles(tab, "d3")
  expect tab.count(css(".badge-mark")) == 0
}

test "a badge is only where there's room to fall, and a click on it makes that move" {
  tab = open_tab("/?court=2")
  click_tiles(tab, "e1")
  expect position(tab, ".badge-mark.fall") == (91.4, 25.6)
  tab.click(css(".badge-mark"))
  wait(2s)
  expect draws(tab, ". w1 w2 w3 wc")
}

test "pointing at a tile shows the move, and doesn't make it" {
  tab = open_tab("/?court=2")
  click_tiles(tab, "e1")
  tab.hover(tile("c1"))
  expect draws(tab, ". w1 w2 w3", layer: ".ghosts") and draws(tab, headstand)
  tab.hover(tile("c2"))
  expect tab.count(css(".ghosts")) == 0 and moves_made(tab) == "0"
}

test "a refused move says why, marks the tile at fault and isn't counted" {
  (court, clicks, reason, marked) = each(
    (2, "e1 e2", "No room to fall: there's rubble in the way.", (243.4, 274.9)),
    (14, "c1 b1 c1 c2", "No room to fall: there's a drum in the way.", (101.4, 132.8)),
    (3, "d3 a3", "A line has to rise on one of its own drums.", (-81.3, 115.0)),
  )
  tab = open_tab("/?court={court}")
  click_tiles(tab, clicks)
  expect remark(tab) == reason and position(tab, ".cross") == marked
  expect moves_made(tab) == "0"
}

test "a click on a drum that's out of reach takes hold of that one instead" {
  tab = open_tab("/?court=6")
  click_tiles(tab, "c4 b2")
  expect tab.attribute(tile("b2"), "aria-pressed") == "true"
  expect remark(tab).starts_with("A lone drum can't move by itself.")
  click_tiles(tab, "a1")
  expect tab.count(css("[aria-pressed=true].tile-button")) == 0
}

test "each tile is named with what's on it" {
  tab = open_tab("/?court=15")
  labels =
    ["a1", "b1", "d2", "c3", "a4"].map(name => tab.attribute(tile(name), "aria-label") else "")
  expect labels
    == ["a1: clear", "b1: white base, white I", "d2: red II, red I", "c3: white top", "a4: water"]
}

test "a move can be made with the keys alone" {
  tab = open_tab("/?court=3")
  for key in ["down", "down", "right", "right", "right", "right", "enter", "left", "left"] {
    tab.press(key)
  }

  expect tab.is_focused(tile("b3")) and tab.count(css(".ghosts .drum")) == 2
  tab.press("space")
  wait(2s)
  expect draws(tab, ". . / . . / . wcw2w1")
}

test "Escape lets go" {
  tab = open_tab("/?court=2")
  click_tiles(tab, "e1")
  tab.press("escape")
  click_tiles(tab, "d1")
  expect moves_made(tab) == "0"
}
