import test_tabs { css }
import ./page_helpers {
  click_each, copied_address, draws, ground_of, refusal, enter_workshop, finish_as, hint_of,
  moves_made, open_still_tab, play_moves, remark, text_of,
}

with test_tabs

const ruined = ". . . . . / . . . . . / . . wc w2 w1"

test "a draft is finished once something is toppled, and is then played like any court" {
  tab = open_still_tab("/")
  enter_workshop(tab)
  tab.click("Finish")
  expect text_of(tab, ".refusal") == "Topple something first." and tab.count(css("dialog")) == 0
  play_moves(tab, "c1>c3 c3<c1 c3>e3")
  finish_as(tab, "")
  expect text_of(tab, "h2") == "Untitled court" and draws(tab, ruined)
  expect moves_made(tab) == "0" and text_of(tab, "#par") == "3" and tab.is_disabled("Undo")
  expect hint_of(tab) == "Drag the white I to the white top. From here it takes 3 moves."
  play_moves(tab, "c3<e3 c3>c1 c1<c3")
  expect tab.count(css(".victory .earned")) == 3
  expect text_of(tab, ".victory p") == "It can't be done in fewer."
  tab.click("Courts")
  expect text_of(tab, ".made small") == "Best 3 · Par 3"
    and text_of(tab, ".detail") == "0 of 54 stars"

  // The draft is still there, and finishing it again opens the same court.
  tab.click("Make a court")
  expect draws(tab, ruined) and moves_made(tab) == "3"
  finish_as(tab, " ")
  tab.click("Courts")
  expect text_of(tab, ".made small") == "Best 3 · Par 3" and moves_made(tab) == "0"
}

test "a friend's browser shows the very name, ruin and par" {
  name = "<b>Ann & Bo's</b> 柱?#"
  tab = open_still_tab("/?workshop")
  play_moves(tab, "c1>a1 b1<a1 b1>b2 b2<b1 b2>c2")
  finish_as(tab, name)
  tab.click("Copy link")
  friend = open_still_tab(copied_address(tab), browser: "friend")
  expect text_of(friend, "h2") == name and text_of(friend, "#par") == "3"
  expect draws(friend, ". . w1 / . wc w2")
  play_moves(friend, "c2<b2 c2>c3 c1<c3")
  expect text_of(friend, ".victory h3") == "Restored in 3 moves"
}

test "a ruin that can't be restored isn't finished, until its way is paved again" {
  tab = open_still_tab("/?workshop")
  play_moves(tab, "c1>c3 c3<c1")
  click_each(tab, "Rubble, b1, c2, d1")
  finish_as(tab, "Walled in")
  expect refusal(tab).starts_with("No way was found to restore the temple on this ground.")
  expect text_of(tab, "h2") == "Workshop" and moves_made(tab) == "2"
  expect ground_of(tab) == "b1: rubble, d1: rubble, c2: rubble"
  click_each(tab, "Paving, c2, Finish, Finish and play")
  expect text_of(tab, "h2") == "Walled in" and text_of(tab, "#par") == "2"
  tab.click("Courts")
  expect tab.count(css(".made")) == 1
}

test "a name of 31 characters is refused, and one of 30 outlasts a reload" {
  tab = open_still_tab("/?workshop")
  play_moves(tab, "c1>c3")
  tab.click("Finish")
  tab.type("Name", "z".repeat(31))
  tab.press("enter")
  expect tab.is_visible("That's too long. A name has up to 30 characters.")
  tab.type("Name", "🏛".repeat(30))
  tab.reload()
  tab.click("Finish")
  tab.press("enter")
  expect text_of(tab, "h2") == "🏛".repeat(30)
}

test "Finish is refused if another tab has started over since it was pressed" {
  tab = open_still_tab("/?workshop")
  play_moves(tab, "c1>c3")
  tab.click("Finish")
  open_still_tab("/?workshop").click("Start over")
  tab.click("Finish and play")
  expect remark(tab) == "Topple something first." and text_of(tab, "h2") == "Workshop"
}

test "a court that's removed from the workshop isn't brought back by a reload there" {
  tab = open_still_tab("/?workshop")
  play_moves(tab, "c1>c3")
  finish_as(tab, "Trial")
  enter_workshop(tab)
  tab.click("Courts")
  tab.click("Remove Trial")
  tab.reload()
  tab.click("Courts")
  expect tab.count(css(".made")) == 0
}

test "an Enter that's held from pressing Finish doesn't skip the name" {
  tab = open_still_tab("/?workshop")
  play_moves(tab, "c1>c3")
  tab.focus("Finish")
  tab.key_down("enter")
  tab.key_repeat("enter")
  tab.key_up("enter")
  expect tab.is_focused("Name")
}

test "a court can be made and played when nothing can be saved" {
  tab = open_still_tab("/?workshop")
  tab.set_storage_full(true)
  play_moves(tab, "c1>c3")
  for key in ["f", "a", "enter"] { tab.press(key) }
  expect text_of(tab, "h2") == "a" and text_of(tab, "#par") == "1"
  tab.press("c")
  tab.press_in("Make a court", "enter")
  expect moves_made(tab) == "1"
}
