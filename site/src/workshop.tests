import test_tabs { css, open_blank_tab, role }
import ./page_helpers {
  click_tiles, draws, enter_workshop, finish_as, moves_made, open_still_tab, play_moves, remark,
  text_of,
}

with test_tabs

const progress_key = "columns-that-fall-upward"
const standing = ". . w1w2wc"
const fallen = ". . w1 / . . w2 / . . wc"

test "the workshop starts with a standing temple to topple, and has no hints, par or stars" {
  tab = open_still_tab("/")
  if each(false, true) { play_moves(tab, "c1<c4") }
  enter_workshop(tab)
  expect text_of(tab, "h2") == "Workshop" and draws(tab, standing)
  expect tab.count(css(".tile-button")) == 25 and not tab.is_visible("Hint")
  play_moves(tab, "c1>c3")
  tab.press("h")
  expect draws(tab, fallen) and tab.count(css(".hint, .hinted, #par")) == 0
  play_moves(tab, "c1<c3")
  expect moves_made(tab) == "2" and tab.count(css(".victory, .stars")) == 0
}

test "a draft has fifty moves, outlasts a reload and another court, and disturbs no game" {
  set_time_limit(120s)
  tab = open_still_tab("/?court=3")
  play_moves(tab, "b3<d3")
  before = tab.stored(:local, progress_key)
  enter_workshop(tab)
  play_moves(tab, "c1>c3 c1<c3 ".repeat(25))
  tab.click("Finish")
  expect remark(tab) == "Topple something first."
  play_moves(tab, "c1>c3")
  expect remark(tab) == "A ruin can take 50 moves, and no more." and moves_made(tab) == "50"
  tab.click("Undo")
  expect tab.stored(:local, progress_key) == before

  tab.click("Courts")
  tab.click(css("#court-3"))
  expect moves_made(tab) == "1" and draws(tab, ". . / . . / . wcw2w1")
  tab.reload()
  enter_workshop(tab)
  expect draws(tab, fallen) and moves_made(tab) == "49"
  finish_as(tab, "")
  expect text_of(tab, "#par") == "1"
}

test "a reload stays in the workshop, where the moves can still be undone" {
  tab = open_still_tab("/?court=3")
  enter_workshop(tab)
  play_moves(tab, "c1>c3 c3<c1")
  tab.reload()
  tab.click("Undo")
  expect draws(tab, fallen)
  tab.click("Start over")
  expect draws(tab, standing) and tab.is_disabled("Start over")
  tab.press("r")
  tab.press("z")
  expect draws(tab, fallen)
}

test "two tabs work on the one draft, and neither undoes what it hasn't seen" {
  (first, second) = (open_still_tab("/?workshop"), open_still_tab("/?workshop"))
  click_tiles(second, "c1")
  play_moves(first, "c1>c3")
  expect draws(second, fallen) and second.count(css(".held")) == 0
  play_moves(second, "c3<c1")
  first.click("Undo")
  expect draws(first, fallen) and draws(second, fallen)
}

test "a draft that can't be read starts anew, and a move in it ends the notice of lost progress" {
  tab = open_blank_tab()
  tab.store(:local, "{progress_key}.draft", each(`"BQUD"`, "7"))
  tab.store(:local, progress_key, "null")
  tab.visit("/?workshop")
  tab.click("Mute")
  expect draws(tab, standing) and tab.count(role(:alert)) == 1
  click_tiles(tab, "c1 c3")
  expect tab.count(role(:alert)) == 0
}
