import test_tabs { open_tab, wait }
import ./page_helpers { click_tiles, draws, moves_made, progress_key, text_of }

with test_tabs

test "a game goes on after a reload, and its moves can still be undone" {
  tab = open_tab("/?court=3")
  click_tiles(tab, "d3 b3 b3 b2")
  tab.visit("/")
  expect text_of(tab, "h2") == "3 Around the Corner" and tab.address().ends_with("?court=3")
  expect draws(tab, ". w1 / . w2 / . wc") and moves_made(tab) == "2"
  tab.click("Undo")
  wait(1s)
  tab.reload()
  expect draws(tab, ". . / . . / . wcw2w1") and moves_made(tab) == "1"
}

test "saved moves are kept only as far as the rules allow them" {
  (moves, kept) = each(("b3<d3 a1>c1 b3>b1", "1"), ("b3<d3 nonsense", "0"))
  tab = open_tab("/")
  tab.store(:local, progress_key, `{"unfinished": {"3": "` + moves + `"}}`)
  tab.visit("/?court=3")
  expect moves_made(tab) == kept
}

test "two tabs keep each other's games" {
  (first, second) = (open_tab("/?court=2"), open_tab("/?court=3"))
  click_tiles(first, "e1 d1")
  click_tiles(second, "d3 b3 b3 b2")
  click_tiles(first, "e1 d1")
  click_tiles(first, "d1 e1")
  (first_again, second_again) = (open_tab("/?court=2"), open_tab("/?court=3"))
  expect moves_made(first_again) == "3" and moves_made(second_again) == "2"
}

test "R in a tab that has made no move leaves another tab's game alone" {
  (idle, busy) = (open_tab("/?court=3"), open_tab("/?court=3"))
  click_tiles(busy, "d3 b3")
  idle.press("r")
  busy.reload()
  expect moves_made(busy) == "1"
}

test "the game can still be played when nothing can be saved" {
  tab = open_tab("/?court=2")
  tab.set_storage_full(true)
  click_tiles(tab, "e1 d1")
  wait(1s)
  expect draws(tab, ". w1 w2 w3 wc")
}
