import test_tabs { BoundingBox, BrowserTab, becomes_true, css, open_blank_tab, wait }
import ./court { Court }
import ./draft { Draft }
import ./draft_text
import ./grid { Spot }
import ./helpers { court_of, move_of, spot_of }
import ./notation { spot_name }

// Players' browsers have these keys, so they're spelled here and not taken from the page.
pub const progress_key = "columns-that-fall-upward"
pub const draft_key = "columns-that-fall-upward.draft"

// Drawing each drum's flight would take most of a test's time. Only Chromium can be still.
pub type Pace = still | animated(frames_a_second: Int)

// Opens a tab on a browser that has saved `progress`, which is JSON, and `draft`. A test that makes
// a sound moves to Chromium, where it's slower, so one that has many runs is muted.
pub fn open_page(
  address: Str,
  browser: Str = "tab",
  progress: Str? = none,
  draft: Draft? = none,
  is_storage_full: Bool = false,
  size: (Int, Int)? = none,
  has_touch_screen: Bool = false,
  pace: Pace = :still,
  is_muted: Bool = false,
) -> BrowserTab {
  tab = open_blank_tab(browser: browser)
  if progress is some(text) { tab.store(:local, progress_key, text) }
  if draft is some(kept) {
    tab.store(:local, draft_key, "\"{draft_text.write(kept, "")}\"")
  }

  if is_storage_full { tab.set_storage_full(true) }
  if has_touch_screen { tab.add_touch_screen() }
  if size is some((width, height)) { tab.resize(width, height) }
  tab.visit(address)
  match pace {
    :still => tab.set_reduced_motion(true)
    :animated(frames_a_second) => tab.set_frame_rate(frames_a_second)
  }

  if is_muted and tab.is_visible("Mute") { tab.click("Mute") }
  tab
}

// Whether a layer of the picture has just these drums, each in its place. The places are worked out
// here, and not by the camera: a step east is (91.35, 25.6), a step south is (-40.67, 57.49), and a
// drum is 33.42 high.
pub fn draws(tab: BrowserTab, rows: Str, layer: Str = ".drums") -> Bool {
  draws_court(tab, court_of(rows), layer: layer)
}

pub fn draws_court(tab: BrowserTab, court: Court, layer: Str = ".drums") -> Bool {
  var count = 0
  for spot, stack in court.stacks {
    for level, drum in stack {
      (x, y) = position(tab, "{layer} .stone-{drum.stone.name}.cut-{drum.cut.name}")
      wanted_x = 91.35 * F64(spot.x) - 40.67 * F64(spot.y)
      wanted_y = 25.6 * F64(spot.x) + 57.49 * F64(spot.y) - 33.42 * F64(level)
      if (x - wanted_x).abs() > 0.2 or (y - wanted_y).abs() > 0.2 { return false }
      count += 1
    }
  }

  tab.count(css("{layer} .drum")) == count
}

// Reads a transform that begins "translate(X Y)".
pub fn position(tab: BrowserTab, selector: Str) -> (F64, F64) {
  transform = tab.attribute(css(selector), "transform") else panic("{selector} has no transform")
  (inside, _) = (transform.strip_prefix("translate(") else "").cut(')')
  [x, y] = inside.words().list().filter_map(word => word.to_float()) else panic("it isn't a place")
  (x, y)
}

pub fn tile(name: Str) -> Text { css("#tile-{name}") }

// Clicks each of these tiles in turn, or the badge that covers it.
pub fn click_tiles(tab: BrowserTab, names: Str) {
  for name in names.words() {
    badge = css(".choice[data-tile={name}]")
    tab.click(if tab.count(badge) > 0 { badge } else { tile(name) })
  }
}

// The point of the picture that's on a tile's floor, this far east and south of its middle.
pub fn floor_of(name: Str, east: F64 = 0.0, south: F64 = 0.0) -> (F64, F64) {
  (x, y) = (F64(spot_of(name).x) + east, F64(spot_of(name).y) + south)
  (91.35 * x - 40.67 * y, 25.6 * x + 57.49 * y)
}

fn put_down(tab: BrowserTab, point: (F64, F64), by_finger: Bool) {
  if by_finger { return tab.finger_down(css(".board"), point.0, point.1) }
  tab.point_at(css(".board"), point.0, point.1)
  tab.pointer_down()
}

fn lift(tab: BrowserTab, by_finger: Bool) {
  if by_finger { tab.finger_up() } else { tab.pointer_up() }
}

// Clicks or taps whatever is at a point of the picture.
pub fn press_at(tab: BrowserTab, point: (F64, F64), by_finger: Bool = false) {
  put_down(tab, point, by_finger)
  lift(tab, by_finger)
}

// Drags from one point of the picture to another, and keeps hold.
pub fn pull(tab: BrowserTab, from: (F64, F64), to: (F64, F64), by_finger: Bool = false) {
  put_down(tab, from, by_finger)
  if by_finger {
    tab.finger_move(css(".board"), to.0, to.1)
  } else {
    tab.point_at(css(".board"), to.0, to.1)
  }
}

// Ends a drag, and waits for the dust to settle.
pub fn drop(tab: BrowserTab, by_finger: Bool = false) {
  lift(tab, by_finger)
  wait(2s)
}

pub fn is_in_window(box: BoundingBox, width: Int, height: Int) -> Bool {
  box.x >= 0.0
    and box.x + box.width <= F64(width)
    and box.y >= 0.0
    and box.y + box.height <= F64(height)
}

pub fn text_of(tab: BrowserTab, selector: Str) -> Text { tab.texts(css(selector)).join("|") }

pub fn remark(tab: BrowserTab) -> Text { text_of(tab, ".remark") }

pub fn refusal(tab: BrowserTab) -> Text { text_of(tab, ".refusal") }

pub fn label_of(tab: BrowserTab, name: Str) -> Text {
  tab.attribute(tile(name), "aria-label") else ""
}

// Names each tile that has rubble or water, from the back of the court to the front.
pub fn ground_of(tab: BrowserTab) -> Text {
  labels = tiles_named(tab, ["rubble", "water"]).map(name => label_of(tab, name))
  labels.map(label => "{label.cut(',').0}").join(", ")
}

// The tiles whose labels have any of these words.
pub fn tiles_named(tab: BrowserTab, words: [Str]) -> List<Text> {
  selector = words.map(word => "[aria-label*={word}]").join(", ")
  names = List.filled_by(64, i => spot_name(Spot { x: i % 8, y: i / 8 }))
  names.filter(name => tab.count(css("#tile-{name}:is({selector})")) > 0)
}

pub fn moves_made(tab: BrowserTab) -> Text { text_of(tab, "#moves") }

// Makes moves that are written in the notation, by two clicks each, and waits for the dust to
// settle.
pub fn play_moves(tab: BrowserTab, moves: Str) {
  for word in moves.words() {
    move = move_of(word)
    click_tiles(tab, "{spot_name(move.grip())} {spot_name(move.landing())}")
  }

  wait(2s)
}

// Waits for the search, and returns the par that the heading shows.
pub fn found_par(tab: BrowserTab) -> Text {
  expect becomes_true(20s, () => text_of(tab, "#par") != "…")
  text_of(tab, "#par")
}

// Asks for a hint, and returns what it says.
pub fn hint_of(tab: BrowserTab) -> Text {
  tab.click("Hint")
  expect becomes_true(20s, () => not remark(tab).starts_with("Looking"))
  remark(tab)
}

// What follows the site's name, in the link that was copied.
pub fn copied_address(tab: BrowserTab) -> Text {
  link = tab.copied() else panic("nothing was copied")
  ["http:" | "https:", "", _, query] =
    link.split('/').list() else panic("{link} isn't a whole link")
  "/{query}"
}

pub fn enter_workshop(tab: BrowserTab) {
  tab.click("Courts")
  tab.click("Make a court")
}

pub fn finish_as(tab: BrowserTab, name: Str) {
  tab.click("Finish")
  tab.type("Name", name)
  tab.click("Finish and play")
}

// Presses Remove under a made court, and agrees.
pub fn remove(tab: BrowserTab, name: Str) {
  tab.click("Remove {name}")
  tab.click(css("dialog.confirm .danger"))
}

// Presses these buttons in turn. A word such as "e1" is a tile.
pub fn click_each(tab: BrowserTab, steps: Str) {
  for step in steps.split_text(", ") {
    tab.click(if step.size == 2 { tile(step) } else { step })
  }
}

pub fn choose_court(tab: BrowserTab, number: Int) {
  tab.click("Courts")
  tab.click(css("#court-{number}"))
}
