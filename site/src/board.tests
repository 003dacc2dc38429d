// Dragging needs a real layout, so these run in Chromium. Points are in the picture's own units.
import test_tabs { css }
import ./page_helpers {
  click_tiles, draws, drop, floor_of, moves_made, open_page, pull, remark, text_of,
}

with test_tabs

const board = ".board"

// The second court has an upside-down column on e1.
const top_of_e1 = (365.0, -25.0)

test "a push topples a stack, and dragging the far drum back raises it, in a window of any shape" {
  (width, height) = each((1400, 600), (390, 800))
  tab = open_page("/?court=2", pace: :animated(5))
  tab.resize(width, height)
  pull(tab, top_of_e1, (300.0, -40.0))
  expect draws(tab, ". w1 w2 w3", layer: ".ghosts") and moves_made(tab) == "0"
  drop(tab)
  expect draws(tab, ". w1 w2 w3 wc")
  pull(tab, (365.0, 80.0), (185.0, 30.0))
  drop(tab)
  expect draws(tab, ". w1 w2w3wc") and moves_made(tab) == "2"
  expect tab.count(css(".badge-mark")) == 0
}

test "a stack's top that's dragged toward the base topples it there, as the second court says" {
  tab = open_page("/?court=2", pace: :animated(5))

  // Halfway to the base, and on the base but off its middle.
  pull(tab, (365.0, -35.0), each((230.0, 10.0), (125.0, 35.0)))
  drop(tab)
  expect draws(tab, ". w1 w2 w3 wc")
}

test "the example in README.md restores the third court" {
  tab = open_page("/?court=3", pace: :animated(5))
  for (from, to) in [("d3", "b3"), ("b3", "b1"), ("b3", "b1")] {
    pull(tab, floor_of(from), floor_of(to))
    drop(tab)
  }

  expect text_of(tab, ".victory h3") == "Restored in 3 moves"
  expect tab.count(css(".victory .earned")) == 3
}

test "a short push to the east isn't taken for a fall over the north edge" {
  tab = open_page("/?court=10", pace: :animated(5))

  // The top of c1 goes half a tile due east.
  pull(tab, (182.7, -15.6), (228.4, -2.8))
  drop(tab)
  expect draws(tab, ". . r2 r1 / w1 . . . / . wc . . / . w2 . . / . rc . .")
}

test "a line rises on the drum where it's let go, though a shorter line's arrow would end there" {
  tab = open_page("/?court=1", pace: :animated(5))

  // From the top on c4 to the left side of drum I, on c1.
  pull(tab, (60.7, 205.0), (155.0, 15.0))
  drop(tab)
  expect draws(tab, ". . w1w2w3wc")
}

test "a drag that comes back, or that Escape interrupts, does nothing" {
  tab = open_page("/?court=2", pace: :animated(5))
  pull(tab, top_of_e1, (200.0, -40.0))
  if each(true, false) { tab.press("escape") } else { tab.point_at(css(board), 362.0, -22.0) }
  drop(tab)
  expect moves_made(tab) == "0" and tab.count(css(".badge-mark")) == 0

  click_tiles(tab, "e1 b1")
  expect moves_made(tab) == "1"
}

test "a stack that's pushed over the edge stays up" {
  tab = open_page("/?court=2", pace: :animated(5))
  pull(tab, top_of_e1, (430.0, -10.0))
  expect remark(tab) == "No room to fall: it would go over the edge."
  drop(tab)
  expect draws(tab, ". . . . wcw3w2w1") and moves_made(tab) == "0"
}

test "a line that's dragged across a gap stays down" {
  tab = open_page("/?court=11", pace: :animated(5))

  // From the red top on e4 to the white top on b4.
  pull(tab, (243.4, 260.0), (-30.7, 185.0))
  expect remark(tab) == "That line is broken. It needs a drum on every tile."
  drop(tab)
  expect draws(tab, ". . r3 r2 . / w1 . . . w3r1 / . . . . w2 / . wc . . rc")
  expect moves_made(tab) == "0"
}

test "a shaky click is still a click" {
  tab = open_page("/?court=2", pace: :animated(5))
  pull(tab, top_of_e1, (357.0, -20.0))
  drop(tab)
  expect tab.count(css(".badge-mark")) == 1 and moves_made(tab) == "0"
}

test "a drag can start on a badge, and end outside the board" {
  tab = open_page("/?court=3", pace: :animated(5))
  click_tiles(tab, "b3")
  pull(tab, (192.7, 158.0), (10.0, 120.0))
  tab.point_at(css("h1"), 5.0, 5.0)
  drop(tab)
  tab.point_at(css(board), 10.0, 120.0)
  expect remark(tab) == "A line has to rise on one of its own drums."
  expect moves_made(tab) == "0"
}

test "a finger drags too, and a second finger doesn't take over" {
  tab = open_page("/?court=3", pace: :animated(5))
  pull(tab, (192.7, 165.0), (10.0, 120.0), by_finger: true)
  tab.finger_down(css(board), 101.0, 145.0, finger: 2)
  tab.finger_up(finger: 2)
  drop(tab, by_finger: true)
  expect draws(tab, ". . / . . / . wcw2w1") and moves_made(tab) == "1"
}
