import test_tabs { css, open_blank_tab, role }
import ./page_helpers {
  click_each, click_tiles, draft_key, draws, enter_workshop, finish_as, ground_of, moves_made,
  open_page, play_moves, progress_key, refusal, remark, text_of,
}

with test_tabs

const standing = ". . w1w2wc"
const fallen = ". . w1 / . . w2 / . . wc"

test "the workshop starts with a standing temple to topple, and has no hints, par or stars" {
  tab = open_page("/")
  if each(false, true) { play_moves(tab, "c1<c4") }
  enter_workshop(tab)
  expect text_of(tab, "h2") == "Workshop" and draws(tab, standing)
  expect tab.count(css(".tile-button")) == 25 and not tab.is_visible("Hint")
  play_moves(tab, "c1>c3")
  tab.press("h")
  expect draws(tab, fallen) and tab.count(css(".hint, .hinted, #par")) == 0
  play_moves(tab, "c1<c3")
  expect moves_made(tab) == "2" and tab.count(css(".victory, .stars")) == 0
}

test "a draft has fifty moves, outlasts a reload and another court, and disturbs no game" {
  set_time_limit(120s)
  tab = open_page("/?court=3")
  play_moves(tab, "b3<d3")
  before = tab.stored(:local, progress_key)
  enter_workshop(tab)
  play_moves(tab, "c1>c3 c1<c3 ".repeat(25))
  tab.click("Finish")
  expect remark(tab) == "Topple something first."
  play_moves(tab, "c1>c3")
  expect remark(tab) == "A ruin can take 50 moves, and no more." and moves_made(tab) == "50"
  tab.click("Undo")
  expect tab.stored(:local, progress_key) == before

  tab.click("Courts")
  tab.click(css("#court-3"))
  expect moves_made(tab) == "1" and draws(tab, ". . / . . / . wcw2w1")
  tab.reload()
  enter_workshop(tab)
  expect draws(tab, fallen) and moves_made(tab) == "49"
  finish_as(tab, "")
  expect text_of(tab, "#par") == "1"
}

test "a reload stays in the workshop, where the moves can still be undone" {
  tab = open_page("/?court=3")
  enter_workshop(tab)
  play_moves(tab, "c1>c3 c3<c1")
  tab.reload()
  tab.click("Undo")
  expect draws(tab, fallen)
  tab.click("Start over")
  expect draws(tab, standing) and tab.is_disabled("Start over")
  tab.press("r")
  tab.press("z")
  expect draws(tab, fallen)
}

test "two tabs work on the one draft, and neither undoes what it hasn't seen" {
  (first, second) = (open_page("/?workshop"), open_page("/?workshop"))
  click_tiles(second, "c1")
  play_moves(first, "c1>c3")
  expect draws(second, fallen) and second.count(css(".held")) == 0
  play_moves(second, "c3<c1")
  first.click("Undo")
  expect draws(first, fallen) and draws(second, fallen)
}

test "after the first move, only the ground can be changed, and not under a drum" {
  tab = open_page("/?workshop")
  play_moves(tab, "c1>c3")
  click_each(tab, "Rubble, c2")
  expect refusal(tab) == "There's a drum on that tile."
  click_each(tab, "Water, c1")
  expect refusal(tab) == "That would cover a column's base."
  for steps in ["More files", "More drums", "Red, e1"] {
    click_each(tab, steps)
    expect refusal(tab)
      == "Size, height and columns can be changed only before the first move. Start over to change them."
  }

  click_each(tab, "Rubble, a5")
  expect ground_of(tab) == "a5: rubble" and refusal(tab) == "" and text_of(tab, "output") == "5|5|3"
  tab.click("Undo")
  expect ground_of(tab) == "" and draws(tab, fallen)
  expect text_of(tab, ".pick[aria-pressed=true]") == "Rubble"
  tab.click("Undo")
  expect draws(tab, standing) and tab.is_disabled("Undo")
}

test "later moves meet the new ground" {
  tab = open_page("/?workshop")
  play_moves(tab, "c1>c3 c3<c1")
  for brush in ["Rubble", "Water"] {
    click_each(tab, "{brush}, d3, Topple")
    play_moves(tab, "c3>e3")
    expect refusal(tab) == "No room to fall: there's {brush.lower_ascii()} in the way."
  }

  click_each(tab, "Paving, d3, Topple")
  play_moves(tab, "c3>e3")
  expect moves_made(tab) == "3"
  finish_as(tab, "")
  expect text_of(tab, "#par") == "3"
}

test "each change of ground is a step, and outlasts a reload and Start over" {
  tab = open_page("/?workshop")
  play_moves(tab, "c1>c3")
  click_each(tab, "Water, a5, b5")
  expect ground_of(tab) == "a5: water, b5: water"
  tab.click("Topple")
  play_moves(tab, "c3<c1")
  click_each(tab, "Undo, Undo")
  expect draws(tab, fallen) and ground_of(tab) == "a5: water"
  click_each(tab, "Redo, Redo")
  tab.reload()
  expect moves_made(tab) == "2" and draws(tab, ". . . / . . . / . . wcw2w1")
  expect ground_of(tab) == "a5: water, b5: water"
  tab.click("Start over")
  if each(false, true) { tab.reload() }
  expect draws(tab, standing) and ground_of(tab) == "a5: water, b5: water"
}

test "the ground can be changed after the fiftieth move" {
  set_time_limit(120s)
  tab = open_page("/?workshop")
  play_moves(tab, "c1>c3 c1<c3 ".repeat(25))
  click_each(tab, "Rubble, e5, Topple")
  expect ground_of(tab) == "e5: rubble" and moves_made(tab) == "50"
  play_moves(tab, "c1>c3")
  expect refusal(tab) == "A ruin can take 50 moves, and no more." and moves_made(tab) == "50"
}

test "after a reload, or in another tab, Undo lifts rubble before it lays a drum there again" {
  first = open_page("/?workshop")
  tab = if each(false, true) { open_page("/?workshop") } else { first }
  click_each(first, "Water, a5, Topple")
  play_moves(first, "c1>c3 c3<c1")
  click_each(first, "Rubble, c2")
  first.reload()
  expect ground_of(tab) == "c2: rubble, a5: water" and moves_made(tab) == "2"
  tab.click("Undo")
  expect ground_of(tab) == "a5: water" and moves_made(tab) == "2"
  click_each(tab, "Undo, Undo")
  expect draws(tab, standing) and ground_of(tab) == "a5: water" and tab.is_disabled("Undo")
}

test "a draft that can't be read starts anew" {
  tab = open_blank_tab()
  tab.store(:local, draft_key, each(`"BQUD"`, "7"))
  tab.visit("/?workshop")
  expect draws(tab, standing) and tab.count(role(:alert)) == 0
}
