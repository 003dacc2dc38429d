import test_tabs { css, open_tab, wait }
import ./helpers { ann_and_bo }
import ./page_helpers { click_tiles, copied_address, draws, moves_made, remark, text_of }
import ./sharing { Copier }

with test_tabs

const start = ". . . . / . . . . / . wc w2 w1"
const risen = ". . / . . / . wcw2w1"
const fallen = ". w1 / . w2 / . wc"

test "Undo and Redo step through the moves, and the count follows" {
  tab = open_tab("/?court=3")
  expect tab.is_disabled("Undo") and tab.is_disabled("Redo") and tab.is_disabled("Start over")
  click_tiles(tab, "d3 b3 b3 b2")
  tab.click("Undo")
  expect not draws(tab, risen)
  wait(1s)
  expect draws(tab, risen) and moves_made(tab) == "1"
  tab.press("z")
  tab.press("z")
  wait(1s)
  expect draws(tab, start) and moves_made(tab) == "0"
  tab.click("Redo")
  tab.press("y")
  wait(1s)
  expect draws(tab, fallen) and moves_made(tab) == "2" and tab.is_disabled("Redo")
}

test "a new move ends what could be redone, and a refused one doesn't" {
  tab = open_tab("/?court=3")
  click_tiles(tab, "d3 b3")
  tab.click("Undo")
  click_tiles(tab, "d3 a3")
  expect not tab.is_disabled("Redo") and tab.is_disabled("Undo")
  click_tiles(tab, "c3")
  expect tab.is_disabled("Redo") and moves_made(tab) == "1"
}

test "starting over in the middle of a fall puts everything back, and can be undone" {
  tab = open_tab("/?court=3")
  click_tiles(tab, "d3 b3 b3 b2")
  wait(200ms)
  tab.click("Start over")
  expect draws(tab, start) and moves_made(tab) == "0"
  tab.click("Undo")
  expect draws(tab, fallen) and moves_made(tab) == "2"
}

test "Undo lets go of whatever was held" {
  tab = open_tab("/?court=3")
  click_tiles(tab, "d3 b3 b3")
  expect tab.count(css(".badge-mark")) == 2
  tab.press("ctrl+z")
  expect tab.count(css(".badge-mark")) == 0 and moves_made(tab) == "0"
}

test "the choice of silence is remembered" {
  tab = open_tab("/")
  tab.click("Mute")
  tab.reload()
  expect tab.is_visible("Unmute")
  tab.press("m")
  expect tab.is_visible("Mute")
}

test "only a made court has a link to copy, and it opens that court in another browser" {
  tab = open_tab("/?court=3")
  expect not tab.is_visible("Copy link")
  tab.visit("/?from=a-friend&court={ann_and_bo()}#top")
  tab.click("Copy link")
  expect remark(tab) == "The link is copied. Send it to a friend."
  expect copied_address(tab) == "/?court={ann_and_bo()}"
  expect text_of(open_tab(copied_address(tab), browser: "friend"), "h2") == text_of(tab, "h2")
  tab.press("h")
  expect remark(tab).ends_with("3 moves.")
}

type RefusingCopier {}

RefusingCopier is Copier {
  fn write(self, _text: Str) -> Copier.write { :refused }
}

test "a link that the browser won't copy says so" with Copier = RefusingCopier {} {
  tab = open_tab("/?court={ann_and_bo()}")
  tab.click("Copy link")
  expect text_of(tab, ".refusal")
    == "The link couldn't be copied. Copy it from the address bar instead."
}
