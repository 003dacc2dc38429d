// How the page fits its window.
import random
import test_tabs { BoundingBox, BrowserTab, css, wait }
import ./helpers { draft_of, made_id, too_hard }
import ./page_helpers {
  click_each, draws, drop, enter_workshop, finish_as, floor_of, found_par, ground_of, is_in_window,
  moves_made, open_page, play_moves, press_at, pull, text_of, tile,
}

with test_tabs

// A laptop, and two phones each way up. The slowest tests try just these.
const common_windows: List<(Int, Int)> = [
  (1400, 700), (390, 844), (844, 390), (320, 568), (568, 320),
]

// The whole page fits in each of these.
const roomy_windows = common_windows + [
  (360, 640), (390, 800), (667, 375), (730, 485), (800, 360), (820, 1100), (900, 600), (1050, 700),
  (1280, 800), (1440, 800), (2560, 1080),
]

// In these it may have to scroll.
const small_windows = [(512, 384), (360, 350), (320, 256)]

// The least of windows, those on both sides of each change of layout, and some at random.
fn many_windows() -> List<(Int, Int)> {
  var sizes = List<(Int, Int)>(), dice = random.new(1)
  for width in [320, 400, 463, 464, 511, 512, 608, 704, 897] {
    for height in [256, 320, 384, 410, 450, 481, 515] { sizes.push((width, height)) }
  }

  for _ in 0..20 { sizes.push((320 + dice.below(800), 256 + dice.below(400))) }
  sizes
}

fn has_room_for_court(tab: BrowserTab) -> Bool {
  box = tab.bounding_box(css(".board"))
  box.width >= 200.0 and box.height >= 200.0 and not tab.overflows_horizontally(css("html"))
}

fn is_scrollable(tab: BrowserTab, height: Int) -> Bool {
  tab.bounding_box(css("html")).height > F64(height) + 0.5
}

fn are_apart(boxes: [BoundingBox]) -> Bool {
  boxes.all(box => boxes.count(other => other.overlaps(box)) == 1)
}

// The court, the heading and the buttons are all in the window, and none covers another.
fn expect_fit(tab: BrowserTab, width: Int, height: Int) {
  court = tab.bounding_boxes(css(".tile-button, .drums .drum"))
  controls = tab.bounding_boxes(css("h2, .score, .toolbar button, .remark"))
  covers = tab.bounding_boxes(css("h1, h2, .score, .toolbar"))
  expect has_room_for_court(tab) and are_apart(controls)
  expect (court + controls).all(box => is_in_window(box, width, height))
  expect not court.any(box => covers.any(cover => cover.overlaps(box)))
}

fn expect_fit_in_roomy_windows(tab: BrowserTab) {
  for (width, height) in roomy_windows {
    tab.resize(width, height)
    expect_fit(tab, width, height)
  }
}

test "a game and the workshop fit a roomy window, and don't scroll" {
  set_time_limit(120s)
  tab = open_page(each("/?workshop", "/?court=15", "/?court=16"))
  for (width, height) in roomy_windows {
    tab.resize(width, height)
    expect_fit(tab, width, height)
    expect not is_scrollable(tab, height)
  }
}

test "a stack of six drums in the far corner is wholly in the window" {
  tab = open_page("/?court=16", pace: :animated(2))
  play_moves(tab, "b1<b2 d3<e3 d3>d2 c2<d2 c2>b2 b1>a1 b1<b5 b1>f1 a1<f1")
  expect (tab.attribute(tile("a1"), "aria-label") else "").split(',').list().size == 6
  expect tab.count(css(".drums .drum")) == 9
  expect_fit_in_roomy_windows(tab)
}

// Each of these stacks on a1 takes up the whole of the back row, so there can be none taller.
test "the tallest stacks are in the window, and clear of the heading and the toolbar" {
  set_time_limit(120s)
  (id, moves) = each(
    (12, "b1<b2 b1>c1 c5<f5 c5>c2 c1<c4 c1>f1 a1<f1"),
    (15, "b1<c1 b1>a1 c2<c3 c2>c1 d2>d1 d1<d4 d1>g1 a1<g1"),
    (17, "c2>c1 c1<c3 c1>a1 a1<a5"),
  )
  tab = open_page("/?court={id}", pace: :animated(2))
  play_moves(tab, moves)
  expect moves_made(tab) == "{moves.words().list().size}"
  expect_fit_in_roomy_windows(tab)
}

// Chromium refuses a click on something that's covered.
fn expect_each_tile_takes_a_click(tab: BrowserTab, side: Int) {
  expect tab.count(css(".tile-button")) == side * side
  for index in 0..side * side {
    name = "{Char("abcdefgh"[index % side])}{index / side + 1}"
    tab.click(tile(name))
    expect tab.is_focused(tile(name))
    if tab.count(css("#tile-{name}.has-drums")) == 0 { continue }
    expect tab.attribute(tile(name), "aria-pressed") == "true"
    tab.press("escape")
  }
}

test "the largest and the smallest made courts fit the window, in the workshop and in play" {
  set_time_limit(180s)
  (width, height) = each(common_windows)
  (side, steps, columns, moves, par) = each(
    (
      8,
      "More files, More rows, More drums",
      "White, a1, Red, b1, Green, h1, Topple",
      "a1>a5 h1>h5",
      "2",
    ),
    (3, "Fewer files, Fewer rows, Fewer drums", "Topple", "c1>c2", "1"),
  )
  tab = open_page("/?workshop")
  tab.resize(width, height)
  for _ in 0..3 { click_each(tab, steps) }
  click_each(tab, columns)
  expect_fit(tab, width, height)
  expect_each_tile_takes_a_click(tab, side)
  play_moves(tab, moves)
  finish_as(tab, "")
  expect text_of(tab, "#par") == par
  expect_fit(tab, width, height)
  expect_each_tile_takes_a_click(tab, side)
}

test "the widest name and an at-most par fit the window" {
  set_time_limit(120s)
  tab = open_page("/?court={too_hard(name: "W".repeat(30))}")
  expect found_par(tab) == "at most 16"
  expect_fit_in_roomy_windows(tab)
}

test "the court has 200 by 200 pixels in a small window" {
  tab = open_page(each("/?workshop", "/?court=16"), size: (1280, 800))
  for (width, height) in small_windows {
    tab.resize(width, height)
    expect has_room_for_court(tab)
  }
}

// Scrolls until the whole of a target is in the window, by the wheel or by swipes near its left
// edge.
fn bring_into_view(tab: BrowserTab, target: Str, height: Int, by_finger: Bool) {
  for _ in 0..10 {
    box = tab.bounding_box(target)
    if box.y >= 0.0 and box.y + box.height <= F64(height) { return }
    down = if box.y < 0.0 { -50.0 } else { 50.0 }
    if by_finger {
      y = F64(height) / 2.0 - tab.bounding_box(css("html")).y
      tab.finger_down(css("html"), 12.0, y)
      tab.finger_move(css("html"), 12.0, y - down)
      tab.finger_up()
    } else {
      tab.scroll_by(css("html"), 0.0, down)
    }

    wait(1s)
  }

  panic("{target} can't be scrolled to")
}

test "in a small window, a court can be made with a mouse or a finger, and a drag scrolls nothing" {
  set_time_limit(180s)
  (width, height) = each(small_windows)
  by_finger = each(false, true)
  tab = open_page("/?workshop", size: (width, height))
  for step in ["Rubble", "a5", "Topple", "drag", "Undo", "Redo", "Finish"] {
    bring_into_view(
      tab,
      if step is "a5" | "drag" { css(".board") } else { step },
      height,
      by_finger,
    )
    if step == "a5" {
      press_at(tab, floor_of("a5"), by_finger: by_finger)
    } else if step == "drag" {
      before = tab.bounding_box(css(".board"))
      pull(tab, (182.7, -20.0), floor_of("c3"), by_finger: by_finger)
      drop(tab, by_finger: by_finger)
      expect tab.bounding_box(css(".board")) == before
    } else if by_finger {
      tab.tap(step)
    } else {
      tab.click(step)
    }
  }

  tab.click("Finish and play")
  expect draws(tab, ". . w1 / . . w2 / . . wc") and ground_of(tab) == "a5: rubble"
  bring_into_view(tab, "Courts", height, by_finger)
  tab.click("Courts")
  expect tab.is_visible("Make a court")
}

test "in any window the court has its room, and the page scrolls just enough to reach the rest" {
  set_time_limit(180s)
  (address, moves) = each(
    ("/?workshop", ""),
    ("/?court=16", ""),
    ("/?court=none", ""),
    ("/?court=2", "e1>b1 b1<c1 b1>c1 b1<e1"),
    ("/?court={made_id(draft_of("c1>c3"), "W".repeat(30))}", ""),
  )
  tab = open_page(address, size: (1280, 800))
  play_moves(tab, moves)
  for (width, height) in many_windows() {
    tab.resize(width, height)
    (page, board) = (tab.bounding_box(css("html")), tab.bounding_box(css(".board")))
    expect has_room_for_court(tab) and board.height <= F64(height)
    parts = tab.bounding_boxes(css("h2, .score, button, .remark, .loss, .award, .victory h3"))
    for box in parts {
      expect is_in_window(
        BoundingBox { ..box, y: box.y - page.y },
        width,
        page.height.ceil().to_int_clamped(0, 9999),
      )
    }

    expect are_apart(parts) and not tab.overflows_horizontally(css(".toolbar, .toolbar button"))
    if not is_scrollable(tab, height) { continue }

    // Either the toolbar is beside the court and fills its column, or the court has nothing to
    // spare. Then the window is too narrow for two columns, unless a notice or a name took the
    // room.
    (heading, toolbar) = (tab.bounding_box(css(".masthead")), tab.bounding_box(css(".toolbar")))
    if toolbar.x >= board.x + board.width {
      expect toolbar.y < heading.y + heading.height + 1.0
    } else {
      // These widths are explained under SMALL WINDOWS in app.css.
      is_narrow = width < if address == "/?workshop" { 512 } else { 464 }
      expect board.height < 201.0 and (is_narrow or tab.count(css(".loss, .has-own-name")) > 0)
    }
  }
}

test "each dialog fits the least of windows" {
  name = "W".repeat(30)
  tab = open_page("/?court={made_id(draft_of("c1>c3"), name)}", size: (320, 256))
  enter_workshop(tab)
  play_moves(tab, "c1>c3")
  for steps in ["Finish", "Help", "Courts", "Courts, Remove {name}"] {
    click_each(tab, steps)
    expect tab.bounding_boxes(css("dialog")).all(box => is_in_window(box, 320, 256))
    expect not tab.overflows_horizontally(css("dialog"))
    if not steps.contains("Remove") { tab.click("Close") }
  }

  tab.click("Keep it")
}
