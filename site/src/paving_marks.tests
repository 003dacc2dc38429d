// The marks that a refused Finish leaves on the rubble and water that are in the way.
import test_tabs { BrowserTab, becomes_true, css, open_tab }
import ./draft { Draft }
import ./draft_text
import ./helpers { draft_of, hidden_rubble_draft, spot_of, too_hard_draft }
import ./page_helpers {
  choose_court, click_each, click_tiles, draft_key, enter_workshop, finish_as, floor_of, found_par,
  ground_of, label_of, moves_made, open_page, play_moves, position, refusal, text_of, tile,
  tiles_named,
}

with test_tabs

// Names the tiles that a screen reader calls marked, and checks that just those have a mark drawn
// on them, over the drums.
fn marked_tiles(tab: BrowserTab) -> Text {
  names = tiles_named(tab, ["marked"])
  expect tab.count(css(".drums ~ .paving-mark")) == names.size
  expect text_of(tab, "[aria-live].sr-only")
    == if names.is_empty() { "" } else { "Marked tiles: {names.join(", ")}." }
  for index in 1..=names.size {
    (x, y) = position(tab, ":nth-child({index} of .paving-mark) > .sign")
    expect names.any(other => (floor_of(other).0 - x).hypot(floor_of(other).1 - y) < 0.2)
  }

  names.join(" ")
}

fn expect_refused(tab: BrowserTab) {
  finish_as(tab, "")
  expect becomes_true(20s, () => refusal(tab).starts_with("No way was found"))
}

test "a refused Finish marks the crossed rubble and water, and each mark goes when it's paved" {
  set_time_limit(180s)
  tab = open_page("/?workshop", draft: too_hard_draft())
  click_each(tab, "Rubble, d4, f6, Water, e3, a7")
  expect marked_tiles(tab) == ""
  expect_refused(tab)
  expect marked_tiles(tab) == "e3 d4" and refusal(tab).contains("Pave the marked tiles")
  tab.click("Paving")
  expect marked_tiles(tab) == "e3 d4"
  click_each(tab, "d4")
  expect marked_tiles(tab) == "e3"
  expect_refused(tab)
  click_each(tab, "e3")
  expect marked_tiles(tab) == ""
  finish_as(tab, "")
  expect found_par(tab) == "at most 16" and ground_of(tab) == "f6: rubble, a7: water"
}

test "a mark shows on a tile that three stacks hide" {
  set_time_limit(120s)
  tab = open_page("/?workshop", draft: hidden_rubble_draft())
  expect_refused(tab)
  expect marked_tiles(tab) == "c3"
}

test "the marks go on leaving the workshop or on a reload, and the rubble stays" {
  tab = open_page("/?workshop")
  play_moves(tab, "c1>c3 c3<c1")
  click_each(tab, "Rubble, b1, c2, d1")
  expect_refused(tab)
  expect marked_tiles(tab) == "c2"
  choose_court(tab, 3)
  enter_workshop(tab)
  expect moves_made(tab) == "2" and label_of(tab, "c2") == "c2: rubble" and marked_tiles(tab) == ""
  expect_refused(tab)
  expect marked_tiles(tab) == "c2"
  tab.reload()
  expect marked_tiles(tab) == ""
}

type Tile = c2 | c3 | d3 | a5
type Ground = rubble | water | paving
type Deed = lay(Ground, Tile) | choose_stone | move | undo | redo | start_over

// Each deed is done in the tab that was refused, or else in another.
type Deeds = List<(Deed, Bool)> where it.size <= 8

fn do_deed(tab: BrowserTab, deed: Deed) {
  match deed {
    :lay(ground, name) => {
      tab.press("{4 + Int(ground)}")
      tab.click(tile(name.name))
    }
    :choose_stone => tab.press("2")
    :move => {
      tab.press("t")
      click_tiles(tab, "e3 e5")
    }
    :undo => tab.press("z")
    :redo => tab.press("y")
    :start_over => tab.press("r")
  }
}

fn saved_draft(tab: BrowserTab) -> Draft {
  text = tab.stored(:local, draft_key) else panic("no draft is saved")
  (draft_text.read(text.replace("\"", "")) else panic("that isn't a draft")).0
}

test "until the moves change, just the crossed ground is marked, and paving that is enough" (
  deeds: Deeds,
) {
  set_time_limit(120s)
  refused = draft_of("c1>c3 c3<c1 c3>e3 b1# d1# c2# e3<c3 d3~")
  tab = open_page("/?workshop", draft: refused, pace: :animated(60), is_muted: true)
  other = open_tab("/?workshop")
  expect_refused(tab)
  var has_moved = false
  for (deed, is_elsewhere) in deeds {
    do_deed(if is_elsewhere { other } else { tab }, deed)
    draft = saved_draft(tab)
    has_moved = has_moved or draft.moves() != refused.moves()
    blocked = ["c2", "c3", "d3"].filter(name => draft.design.obstacles.has(spot_of(name)))
    expect marked_tiles(tab) == if has_moved { "" } else { blocked.join(" ") }
  }

  if has_moved { return }
  tab.click("Paving")
  click_tiles(tab, marked_tiles(tab))
  expect saved_draft(tab).way_home() is not none
  finish_as(tab, "Cleared")
  expect text_of(tab, "h2") == "Cleared" and marked_tiles(tab) == ""
}
