import test_tabs { BrowserTab, css, open_blank_tab, open_tab, role }
import ./helpers { ann_and_bo }
import ./page_helpers {
  choose_court, click_each, click_tiles, draft_key, draws, enter_workshop, is_in_window, moves_made,
  open_page, play_moves, progress_key, text_of,
}

with test_tabs

const bad_link = "That link doesn't name a court."
const lost_progress = "Your saved progress couldn't be read, so the game has started afresh."

const damaged = `{"best": {"1": 1, "2": 2, "3": "x"}}`

// Whether a notice is in sight, and is what a screen reader announces.
fn announces(tab: BrowserTab, notice: Str) -> Bool { tab.texts(role(:alert)).has(notice) }

test "a bad link opens the court that was played last, and says so until a move" {
  id = ann_and_bo()
  query = each(
    "court={id[..id.size - 1]}",
    "court={id.replace("made-0", "made-1")}",
    "cuurt={id}",
    "court=quake-10000",
    "court=2027-1-8",
    "court=",
    "cou",
    "court={id.replace("made-0", "made-%")}",
  )
  tab = open_tab("/?court=3")
  tab.click("Mute")
  tab.visit("/?{query}")
  expect text_of(tab, "h2") == "3 Around the Corner" and announces(tab, bad_link)
  tab.click("Courts")
  expect tab.count(css(".court")) == 18 and announces(tab, bad_link)
  tab.click(css("#court-3"))
  click_tiles(tab, "d3 a3")
  tab.press("h")
  expect announces(tab, bad_link)
  click_tiles(tab, "d3 b3")
  expect moves_made(tab) == "1" and not announces(tab, bad_link)
}

test "another court ends the notice of a bad link too" {
  tab = open_tab("/?court=19")
  expect text_of(tab, "h2") == "1 Rewind" and announces(tab, bad_link)
  tab.click("Courts")
  tab.click(css("#court-2"))
  expect not announces(tab, bad_link)
}

test "an address with a court and the workshop means the court, and the workshop ends a notice" {
  tab = open_page("/?workshop&court=3")
  expect text_of(tab, "h2") == "3 Around the Corner" and tab.count(role(:alert)) == 0
  expect tab.address() == "/?court=3"
  tab.visit("/?workshop&court=19")
  expect text_of(tab, "h2") == "3 Around the Corner" and announces(tab, bad_link)
  enter_workshop(tab)
  expect tab.count(role(:alert)) == 0
}

test "a good link says nothing of the kind, and nor does a visit that names no court" {
  tab = open_tab(each("/", "/?from=home-made-games", "/?court=3", "/?court=quake-07"))
  expect not announces(tab, bad_link)
}

test "a player is told that their progress couldn't be read, until they move" {
  tab = open_page("/?court=3", progress: damaged, pace: :animated(60))
  expect announces(tab, lost_progress) and tab.stored(:local, "{progress_key}.unread") == damaged
  click_tiles(tab, "d3 b3")
  expect moves_made(tab) == "1" and not tab.is_visible(lost_progress)
  tab.reload()
  expect moves_made(tab) == "1" and not tab.is_visible(lost_progress)
  expect tab.stored(:local, "{progress_key}.unread") == damaged
}

test "nothing of the kind is said on a first visit, or when what's saved can be read" {
  tab = open_page("/?court=3", progress: each<Str?>(none, `{"best": {"1": 1}}`))
  expect not tab.is_visible(lost_progress)
  tab.reload()
  expect not tab.is_visible(lost_progress)
}

test "the notice of lost progress outlasts all but a move, another court or the workshop" {
  set_time_limit(120s)
  is_full = each(false, true)
  tab = open_page("/?court=3", progress: damaged, is_storage_full: is_full, pace: :animated(60))
  expect announces(tab, lost_progress)
  for key in ["m", "h", "z", "y", "r", "?", "escape", "c"] {
    tab.press(key)
    expect announces(tab, lost_progress)
  }

  // A dialog hides the rest of the page from a screen reader.
  expect tab.has_text(css("dialog"), lost_progress) and text_of(tab, ".detail") == "0 of 54 stars"
  tab.click(css("#court-3"))
  click_tiles(tab, "d3 a3")
  expect announces(tab, lost_progress) and moves_made(tab) == "0"
  tab.reload()
  expect announces(tab, lost_progress)

  if each(true, false) { click_tiles(tab, "d3 b3") } else { choose_court(tab, 4) }
  expect not tab.is_visible(lost_progress)
  choose_court(tab, 3)
  expect not tab.is_visible(lost_progress)
}

test "any text that can't be read brings the notice, and another court ends it" {
  text = each("", "null", "[]", `{"best": {"1"`, `{"unfinished": {"3": 7}}`)
  tab = open_page("/?court=3", progress: text)
  expect announces(tab, lost_progress)
  if each(true, false) { tab.visit("/?court=4") } else { choose_court(tab, 4) }
  expect not tab.is_visible(lost_progress)
}

test "a text that goes bad while the page is open loses nothing, so nothing is said" {
  tab = open_page("/?court=3", progress: `{"best": {"1": 1}}`)
  tab.store(:local, progress_key, damaged, is_heard: each(true, false))
  expect not tab.is_visible(lost_progress)
  click_tiles(tab, "d3 b3")
  tab.reload()
  tab.click("Courts")
  expect not tab.is_visible(lost_progress) and text_of(tab, ".detail") == "3 of 54 stars"
}

test "in the workshop, the notice of lost progress outlasts all but a move" {
  tab = open_page("/?workshop", progress: "null")
  for steps in ["More files", "Rubble, a5", "Undo"] {
    click_each(tab, steps)
    expect announces(tab, lost_progress)
  }

  tab.reload()
  expect announces(tab, lost_progress)
  play_moves(tab, "c1>c3")
  expect moves_made(tab) == "1" and not tab.is_visible(lost_progress)
  tab.reload()
  expect not tab.is_visible(lost_progress)
}

test "a move in the workshop ends the notice of lost progress, though the draft was lost too" {
  tab = open_blank_tab()
  tab.store(:local, draft_key, each(`"BQUD"`, "7"))
  tab.store(:local, progress_key, "null")
  tab.visit("/?workshop")
  tab.click("Mute")
  expect draws(tab, ". . w1w2wc") and tab.count(role(:alert)) == 1
  click_tiles(tab, "c1 c3")
  expect tab.count(role(:alert)) == 0
}

test "the notice is in the window, even over a list of courts that has scrolled" {
  (width, height) = each((320, 568), (844, 390), (1400, 700))
  tab = open_page("/?court=18", progress: damaged, size: (width, height))
  for _ in 0..2 {
    expect is_in_window(tab.bounding_box(role(:alert)), width, height)
    tab.press("c")
  }
}

test "both notices can be read at once, over a list of courts that has scrolled" {
  tab = open_page("/?court=19", progress: "null", size: (390, 600))
  tab.click("Courts")
  tab.scroll_by(css("dialog"), 0.0, 600.0)
  [first, second] = tab.bounding_boxes(role(:alert)) else panic("there aren't two notices")
  expect first.y >= 0.0 and not first.overlaps(second)
}
