import test_tabs { css, open_tab, wait }
import ./page_helpers { click_tiles, draws, moves_made }

with test_tabs

const start = ". . . . / . . . . / . wc w2 w1"
const risen = ". . / . . / . wcw2w1"
const fallen = ". w1 / . w2 / . wc"

test "Undo and Redo step through the moves, and the count follows" {
  tab = open_tab("/?court=3")
  expect tab.is_disabled("Undo") and tab.is_disabled("Redo") and tab.is_disabled("Start over")
  click_tiles(tab, "d3 b3 b3 b2")
  tab.click("Undo")
  expect not draws(tab, risen)
  wait(1s)
  expect draws(tab, risen) and moves_made(tab) == "1"
  tab.press("z")
  tab.press("z")
  wait(1s)
  expect draws(tab, start) and moves_made(tab) == "0"
  tab.click("Redo")
  tab.press("y")
  wait(1s)
  expect draws(tab, fallen) and moves_made(tab) == "2" and tab.is_disabled("Redo")
}

test "a new move ends what could be redone, and a refused one doesn't" {
  tab = open_tab("/?court=3")
  click_tiles(tab, "d3 b3")
  tab.click("Undo")
  click_tiles(tab, "d3 a3")
  expect not tab.is_disabled("Redo") and tab.is_disabled("Undo")
  click_tiles(tab, "c3")
  expect tab.is_disabled("Redo") and moves_made(tab) == "1"
}

test "starting over in the middle of a fall puts everything back, and can be undone" {
  tab = open_tab("/?court=3")
  click_tiles(tab, "d3 b3 b3 b2")
  wait(200ms)
  tab.click("Start over")
  expect draws(tab, start) and moves_made(tab) == "0"
  tab.click("Undo")
  expect draws(tab, fallen) and moves_made(tab) == "2"
}

test "Undo lets go of whatever was held" {
  tab = open_tab("/?court=3")
  click_tiles(tab, "d3 b3 b3")
  expect tab.count(css(".badge-mark")) == 2
  tab.press("ctrl+z")
  expect tab.count(css(".badge-mark")) == 0 and moves_made(tab) == "0"
}

test "the choice of silence is remembered" {
  tab = open_tab("/")
  tab.click("Mute")
  tab.reload()
  expect tab.is_visible("Unmute")
  tab.press("m")
  expect tab.is_visible("Mute")
}
