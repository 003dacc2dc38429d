import test_tabs { becomes_true, css, wait }
import ./helpers { design_of, draft_of, older_id, too_hard_draft }
import ./page_helpers {
  click_each, copied_address, draws, enter_workshop, finish_as, found_par, ground_of, hint_of,
  moves_made, open_page, play_moves, refusal, remark, text_of,
}

with test_tabs

const ruined = ". . . . . / . . . . . / . . wc w2 w1"

test "a draft is finished once something is toppled, and is then played like any court" {
  tab = open_page("/")
  enter_workshop(tab)
  tab.click("Finish")
  expect text_of(tab, ".refusal") == "Topple something first." and tab.count(css("dialog")) == 0
  play_moves(tab, "c1>c3 c3<c1 c3>e3")
  finish_as(tab, "")
  expect text_of(tab, "h2") == "Untitled court" and draws(tab, ruined)
  expect moves_made(tab) == "0" and text_of(tab, "#par") == "3" and tab.is_disabled("Undo")
  expect hint_of(tab) == "Drag the white I to the white top. From here it takes 3 moves."
  play_moves(tab, "c3<e3 c3>c1 c1<c3")
  expect tab.count(css(".victory .earned")) == 3
  expect text_of(tab, ".victory p") == "It can't be done in fewer."
  tab.click("Courts")
  expect text_of(tab, ".made small") == "Best 3 · Par 3"
    and text_of(tab, ".detail") == "0 of 54 stars"

  // The draft is still there, and finishing it again opens the same court.
  tab.click("Make a court")
  expect draws(tab, ruined) and moves_made(tab) == "3"
  finish_as(tab, " ")
  tab.click("Courts")
  expect text_of(tab, ".made small") == "Best 3 · Par 3" and moves_made(tab) == "0"
}

test "a friend's browser shows the very name, ruin and par" {
  name = "<b>Ann & Bo's</b> 柱?#"
  tab = open_page("/?workshop")
  play_moves(tab, "c1>a1 b1<a1 b1>b2 b2<b1 b2>c2")
  finish_as(tab, name)
  tab.click("Copy link")
  friend = open_page(copied_address(tab), browser: "friend")
  expect text_of(friend, "h2") == name and text_of(friend, "#par") == "3"
  expect draws(friend, ". . w1 / . wc w2")
  play_moves(friend, "c2<b2 c2>c3 c1<c3")
  expect text_of(friend, ".victory h3") == "Restored in 3 moves"
}

test "rubble blocks a shortcut, and the court that was finished before it stays as it was" {
  tab = open_page("/?workshop")
  play_moves(tab, "c1>a1 b1<a1 b1>b2 b2<b1 b2>c2")
  finish_as(tab, "")
  first_link = tab.address()
  expect text_of(tab, "#par") == "3"
  play_moves(tab, "c2<b2 c2>c3 c1<c3")

  enter_workshop(tab)
  click_each(tab, "Rubble, c3")
  expect moves_made(tab) == "5" and draws(tab, ". . w1 / . wc w2")
  finish_as(tab, "")
  second_link = tab.address()
  expect text_of(tab, "#par") == "5"
  play_moves(tab, "b2<c2 b2>b1 b1<b2 b1>a1 c1<a1")
  expect tab.count(css(".victory .earned")) == 3
  expect text_of(tab, ".victory p") == "It can't be done in fewer."
  tab.click("Courts")
  expect text_of(tab, ".made small") == "Best 5 · Par 5|Best 3 · Par 3"

  friend = open_page(first_link, browser: "friend")
  expect ground_of(friend) == "" and text_of(friend, "#par") == "3"
  friend.visit(second_link)
  expect ground_of(friend) == "c3: rubble" and text_of(friend, "#par") == "5"
  expect draws(friend, ". . w1 / . wc w2")
}

test "a court that's too hard for the search keeps its maker's par on new ground" {
  set_time_limit(120s)
  tab = open_page("/?workshop", draft: too_hard_draft())
  click_each(tab, "Water, a7, b7, b6, Rubble, f6")
  finish_as(tab, "")
  expect found_par(tab) == "at most 16"
  expect ground_of(tab) == "b6: water, f6: rubble, a7: water, b7: water"
}

test "rubble that blocks only one of two overlapping circles doesn't stop Finish" {
  set_time_limit(120s)
  tab = open_page(
    "/?workshop",
    draft: too_hard_draft(later_steps: "b4>c4 c4<b4 c4>c5 c5<c4 c5>c4 c4<c5 c4>b4 b4<c4"),
  )
  click_each(tab, "Rubble, c4, Topple")
  play_moves(tab, "b4>b5 b5<b4 b5>c5 c5<b5")
  expect moves_made(tab) == "28"
  finish_as(tab, "")
  expect becomes_true(20s, () => text_of(tab, "h2") == "Untitled court")
  for opened in [tab, open_page(tab.address(), browser: "friend")] {
    expect ground_of(opened) == "c4: rubble" and found_par(opened) == "at most 20"
  }
}

test "par leaves out the circles that leave the fewest moves, and an older link keeps its par" {
  set_time_limit(120s)
  circle = "b4>b5 b5<b4 b5>c5 c5<b5 c5>c4 c4<c5 c4>c5 c5<c4 c5>b5 b5<c5 b5>b4 b4<b5"
  tab = open_page("/?workshop", draft: too_hard_draft(later_steps: "{circle} b4>c4 c4<b4"))
  expect moves_made(tab) == "30"
  finish_as(tab, "")
  expect found_par(tab) == "at most 18"
  tab.visit("/?court={older_id}")
  expect found_par(tab) == "at most 22"
}

test "if the ground blocks the maker's way home, the court opens with the search's" {
  tab = open_page("/?workshop")
  play_moves(tab, "c1>c3 c3<c1")
  click_each(tab, "Rubble, c2")
  finish_as(tab, "")
  friend = open_page(tab.address(), browser: "friend")
  expect ground_of(friend) == "c2: rubble" and draws(friend, ". . . / . . . / . . wcw2w1")
  expect text_of(friend, "#par") == "6"
  play_moves(friend, "c3>a3 a3<c3 a3>a1 a1<a3 a1>c1 c1<a1")
  expect text_of(friend, ".victory p") == "It can't be done in fewer."
  enter_workshop(tab)
  expect moves_made(tab) == "2"
}

// The column walks to a8. The walls then leave it 35 tiles from home, at two moves a tile.
test "a maze that's built round the drums may have a par of more than fifty" {
  walk = List.filled_by(7, i => "a{i + 1}>a{i + 2} a{i + 2}<a{i + 1}").join(" ")
  walls = "a2# b2# c2# d2# e2# f2# g2# b4# c4# d4# e4# f4# g4# h4# a6# b6# c6# d6# e6# f6# g6#"
  tab = open_page("/?workshop", draft: draft_of("{walk} {walls}", design: design_of(8, 8, 2, "a1")))
  finish_as(tab, "")
  expect becomes_true(20s, () => text_of(tab, "h2") == "Untitled court")
  expect found_par(tab) == "70"
}

const looking = "Looking for a way to restore the temple on this ground…"

test "Finish is refused if the maker's way is blocked and the search gives up" {
  set_time_limit(120s)
  tab = open_page("/?workshop", draft: too_hard_draft(later_steps: "g5#"))
  finish_as(tab, "")
  expect tab.is_visible(looking)
  expect becomes_true(20s, () => refusal(tab).starts_with("No way was found"))
  expect text_of(tab, "h2") == "Workshop" and ground_of(tab) == "g5: rubble"
}

test "closing the dialog ends the search, and another tab's change begins it again" {
  set_time_limit(120s)
  tab = open_page("/?workshop", draft: too_hard_draft(later_steps: "g5#"))
  other = open_page("/?workshop")
  tab.set_frame_rate(1)
  finish_as(tab, "")
  tab.click("Close")
  click_each(other, "Paving, g5")
  wait(2s)
  expect text_of(tab, "h2") == "Workshop" and refusal(tab) == ""

  other.click("Undo")
  finish_as(tab, "")
  click_each(other, "Water, a7")
  expect tab.is_visible(looking)
  click_each(other, "Paving, g5")
  expect text_of(tab, "h2") == "Untitled court" and ground_of(tab) == "a7: water"
}

test "a ruin that can't be restored isn't finished, until its way is paved again" {
  tab = open_page("/?workshop")
  play_moves(tab, "c1>c3 c3<c1")
  click_each(tab, "Rubble, b1, c2, d1")
  finish_as(tab, "Walled in")
  expect refusal(tab).starts_with("No way was found to restore the temple on this ground.")
  expect text_of(tab, "h2") == "Workshop" and moves_made(tab) == "2"
  expect ground_of(tab) == "b1: rubble, d1: rubble, c2: rubble"
  click_each(tab, "Paving, c2, Finish, Finish and play")
  expect text_of(tab, "h2") == "Walled in" and text_of(tab, "#par") == "2"
  tab.click("Courts")
  expect tab.count(css(".made")) == 1
}

test "a name of 31 characters is refused, and one of 30 outlasts a reload" {
  tab = open_page("/?workshop")
  play_moves(tab, "c1>c3")
  tab.click("Finish")
  tab.type("Name", "z".repeat(31))
  tab.press("enter")
  expect tab.is_visible("That's too long. A name has up to 30 characters.")
  tab.type("Name", "🏛".repeat(30))
  tab.reload()
  tab.click("Finish")
  tab.press("enter")
  expect text_of(tab, "h2") == "🏛".repeat(30)
}

test "Finish is refused if another tab has started over since it was pressed" {
  tab = open_page("/?workshop")
  play_moves(tab, "c1>c3")
  tab.click("Finish")
  open_page("/?workshop").click("Start over")
  tab.click("Finish and play")
  expect remark(tab) == "Topple something first." and text_of(tab, "h2") == "Workshop"
}

test "an Enter that's held from pressing Finish doesn't skip the name" {
  tab = open_page("/?workshop")
  play_moves(tab, "c1>c3")
  tab.focus("Finish")
  tab.key_down("enter")
  tab.key_repeat("enter")
  tab.key_up("enter")
  expect tab.is_focused("Name")
}

test "a court can be made and played when nothing can be saved" {
  tab = open_page("/?workshop")
  tab.set_storage_full(true)
  play_moves(tab, "c1>c3")
  for key in ["f", "a", "enter"] { tab.press(key) }
  expect text_of(tab, "h2") == "a" and text_of(tab, "#par") == "1"
  tab.press("c")
  tab.press_in("Make a court", "enter")
  expect moves_made(tab) == "1"
}
