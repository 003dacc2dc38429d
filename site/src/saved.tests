import test_tabs { BrowserTab, css, open_tab, role, wait }
import ./page_helpers {
  announces, click_tiles, draws, is_in_window, moves_made, open_page, progress_key, text_of,
}

with test_tabs

test "a game goes on after a reload, and its moves can still be undone" {
  tab = open_tab("/?court=3")
  click_tiles(tab, "d3 b3 b3 b2")
  tab.visit("/")
  expect text_of(tab, "h2") == "3 Around the Corner" and tab.address().ends_with("?court=3")
  expect draws(tab, ". w1 / . w2 / . wc") and moves_made(tab) == "2"
  tab.click("Undo")
  wait(1s)
  tab.reload()
  expect draws(tab, ". . / . . / . wcw2w1") and moves_made(tab) == "1"
}

test "an address that names no court opens the first one" {
  tab = open_tab(each("/", "/?court=0", "/?court=19", "/?court=temple"))
  expect text_of(tab, "h2") == "1 Rewind"
}

test "saved moves are kept only as far as the rules allow them" {
  (moves, kept) = each(("b3<d3 a1>c1 b3>b1", "1"), ("b3<d3 nonsense", "0"))
  tab = open_tab("/")
  tab.store(:local, progress_key, `{"unfinished": {"3": "` + moves + `"}}`)
  tab.visit("/?court=3")
  expect moves_made(tab) == kept
}

test "two tabs keep each other's games" {
  (first, second) = (open_tab("/?court=2"), open_tab("/?court=3"))
  click_tiles(first, "e1 d1")
  click_tiles(second, "d3 b3 b3 b2")
  click_tiles(first, "e1 d1")
  click_tiles(first, "d1 e1")
  (first_again, second_again) = (open_tab("/?court=2"), open_tab("/?court=3"))
  expect moves_made(first_again) == "3" and moves_made(second_again) == "2"
}

test "R in a tab that has made no move leaves another tab's game alone" {
  (idle, busy) = (open_tab("/?court=3"), open_tab("/?court=3"))
  click_tiles(busy, "d3 b3")
  idle.press("r")
  busy.reload()
  expect moves_made(busy) == "1"
}

test "the game can still be played when nothing can be saved" {
  tab = open_tab("/?court=2")
  tab.set_storage_full(true)
  click_tiles(tab, "e1 d1")
  wait(1s)
  expect draws(tab, ". w1 w2 w3 wc")
}

const damaged = `{"best": {"1": 1, "2": 2, "3": "x"}}`
const lost_progress = "Your saved progress couldn't be read, so the game has started afresh."

test "a player is told that their progress couldn't be read, until they move" {
  tab = open_page("/?court=3", progress: damaged, pace: :animated(60))
  expect announces(tab, lost_progress) and tab.stored(:local, "{progress_key}.unread") == damaged
  click_tiles(tab, "d3 b3")
  expect moves_made(tab) == "1" and not tab.is_visible(lost_progress)
  tab.reload()
  expect moves_made(tab) == "1" and not tab.is_visible(lost_progress)
  expect tab.stored(:local, "{progress_key}.unread") == damaged
}

test "nothing of the kind is said on a first visit, or when what's saved can be read" {
  tab = open_page("/?court=3", progress: each<Str?>(none, `{"best": {"1": 1}}`))
  expect not tab.is_visible(lost_progress)
  tab.reload()
  expect not tab.is_visible(lost_progress)
}

test "the notice outlasts all that a player can do, short of a move or another court" {
  set_time_limit(120s)
  is_full = each(false, true)
  tab = open_page("/?court=3", progress: damaged, is_storage_full: is_full, pace: :animated(60))
  expect announces(tab, lost_progress)
  for key in ["m", "h", "z", "y", "r", "?", "escape", "c"] {
    tab.press(key)
    expect announces(tab, lost_progress)
  }

  // A dialog hides the rest of the page from a screen reader.
  expect tab.has_text(css("dialog"), lost_progress) and text_of(tab, ".detail") == "0 of 54 stars"
  tab.click(css("#court-3"))
  click_tiles(tab, "d3 a3")
  expect announces(tab, lost_progress) and moves_made(tab) == "0"
  tab.reload()
  expect announces(tab, lost_progress)

  if each(true, false) { click_tiles(tab, "d3 b3") } else { choose_court(tab, 4) }
  expect not tab.is_visible(lost_progress)
  choose_court(tab, 3)
  expect not tab.is_visible(lost_progress)
}

fn choose_court(tab: BrowserTab, number: Int) {
  tab.click("Courts")
  tab.click(css("#court-{number}"))
}

test "any text that can't be read brings the notice, and another court ends it" {
  text = each("", "null", "[]", `{"best": {"1"`, `{"unfinished": {"3": 7}}`)
  tab = open_page("/?court=3", progress: text)
  expect announces(tab, lost_progress)
  if each(true, false) { tab.visit("/?court=4") } else { choose_court(tab, 4) }
  expect not tab.is_visible(lost_progress)
}

test "a text that goes bad while the page is open loses nothing, so nothing is said" {
  tab = open_page("/?court=3", progress: `{"best": {"1": 1}}`)
  tab.store(:local, progress_key, damaged, is_heard: each(true, false))
  expect not tab.is_visible(lost_progress)
  click_tiles(tab, "d3 b3")
  tab.reload()
  tab.click("Courts")
  expect not tab.is_visible(lost_progress) and text_of(tab, ".detail") == "3 of 54 stars"
}

test "the notice is in the window, even over a list of courts that has scrolled" {
  (width, height) = each((320, 568), (844, 390), (1400, 700))
  tab = open_page("/?court=18", progress: damaged, size: (width, height))
  for _ in 0..2 {
    expect is_in_window(tab.bounding_box(role(:alert)), width, height)
    tab.press("c")
  }
}
