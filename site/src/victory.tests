import test_tabs { BrowserTab, css, open_tab, wait }
import ./levels { levels }
import ./notation { write_moves }
import ./page_helpers { click_tiles, draws, moves_made, open_page, play_moves, text_of, tile }
import ./quake

with test_tabs

fn award(tab: BrowserTab) -> Text { tab.attribute(css(".victory .stars"), "aria-label") else "" }

test "the roof goes on when the last drum is at rest, and the next court follows" {
  tab = open_tab("/")
  expect draws(tab, ". . w1w2w3wc", layer: ".memory")
  click_tiles(tab, "c4 c1")
  expect tab.count(css(".crown")) == 0 and tab.count(css(".victory")) == 0
  wait(2s)
  expect tab.count(css(".crown .fire")) == 1 and tab.count(css(".memory")) == 0
  expect text_of(tab, ".victory h3") == "Restored in 1 move" and award(tab) == "3 of 3 stars"
  expect text_of(tab, ".victory p") == "It can't be done in fewer."
  tab.press("enter")
  expect text_of(tab, "h2") == "2 Headstand" and moves_made(tab) == "0" and tab.is_disabled("Undo")
}

test "a longer way earns fewer stars, and doesn't spoil the record" {
  tab = open_tab("/?court=2")
  play_moves(tab, "e1>b1 b1<c1 b1>c1 b1<e1")
  expect text_of(tab, ".victory p") == "It can be done in 2." and award(tab) == "2 of 3 stars"
  expect tab.count(css(".victory .earned")) == 2
  tab.click("Try for 2")
  play_moves(tab, "e1>b1 b1<c1 b1>c1 b1<c1 b1>c1 b1<e1")
  expect text_of(tab, ".victory p") == "It can be done in 2. Your best is 4."
  expect text_of(tab, ".victory h3") == "Restored in 6 moves" and award(tab) == "1 of 3 stars"
}

test "a column that's upside down, or off its base, wins nothing" {
  tab = open_tab("/")
  play_moves(tab, "c4<c1")
  expect moves_made(tab) == "1" and tab.count(css(".victory")) == 0
}

test "a restored temple can't be toppled, but the last move can be undone" {
  tab = open_tab("/")
  play_moves(tab, "c1<c4 c1>c4")
  expect moves_made(tab) == "1"
  tab.click("Undo")
  expect tab.count(css(".victory")) == 0 and tab.count(css(".crown")) == 0
}

test "all eighteen courts can be played through, each at par" {
  set_time_limit(240s)
  tab = open_page("/", pace: :animated(2), is_muted: true)
  for index, level in levels {
    expect text_of(tab, "h2") == "{index + 1} {level.name}"
    play_moves(tab, write_moves(level.solution))
    wait(1s)
    expect award(tab) == "3 of 3 stars" and moves_made(tab) == text_of(tab, "#par")
    expect tab.count(css(".crown .gable")) == Int(index >= 6)
    if index < 17 { tab.click("Next court") }
  }

  expect not tab.is_visible("Next court")
  tab.click("New earthquake")
  expect text_of(tab, "h2").starts_with("Earthquake ") and moves_made(tab) == "0"
}

test "a link to an earthquake opens the same court for everyone, and it can be restored at par" {
  tab = open_tab("/?court=quake-7")
  expect text_of(tab, "h2") == "Earthquake 7"
  play_moves(tab, write_moves(quake.numbered(7).solution))
  expect award(tab) == "3 of 3 stars"
}

// Keeps a key down for three seconds, while it repeats.
fn hold(tab: BrowserTab, key: Str) {
  tab.key_down(key)
  for _ in 0..15 {
    wait(200ms)
    tab.key_repeat(key)
  }

  tab.key_up(key)
}

test "a key that's held from the winning move leaves the result up, and a fresh press goes on" {
  key = each("space", "enter")
  tab = open_page("/?court=1", pace: :animated(5))
  tab.press_in(tile("c4"), key)
  tab.focus(tile("c1"))
  hold(tab, key)
  expect text_of(tab, "h2") == "1 Rewind" and text_of(tab, ".victory h3") == "Restored in 1 move"
  tab.press(key)
  expect text_of(tab, "h2") == "2 Headstand"
}

test "no button of any result takes a key that was already down, and each takes a fresh one" {
  set_time_limit(120s)
  key = each("space", "enter")
  (id, moves, button) = each(
    ("2", "e1>b1 b1<c1 b1>c1 b1<e1", "Next court"),
    ("2", "e1>b1 b1<c1 b1>c1 b1<e1", "Try for 2"),
    ("quake-7", "{write_moves(quake.numbered(7).solution)}", "New earthquake"),
  )
  tab = open_page("/?court={id}", pace: :animated(2))
  play_moves(tab, moves)
  tab.press("z")
  tab.focus(tile("a2"))
  tab.key_down(key)
  tab.press("y")
  wait(3s)
  tab.focus(button)
  for _ in 0..3 { tab.key_repeat(key) }
  tab.key_up(key)
  expect tab.count(css(".victory")) == 1
  hold(tab, key)
  expect tab.count(css(".victory")) == 0 and moves_made(tab) == "0"
}
