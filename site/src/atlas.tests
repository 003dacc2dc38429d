import test_tabs { BrowserTab, becomes_true, css, open_blank_tab, open_tab, wait }
import ./helpers { ann_and_bo, draft_of, made_id, older_id, too_hard, untitled }
import ./notation { write_moves }
import ./page_helpers {
  click_tiles, draws, enter_workshop, finish_as, moves_made, open_page, play_moves, remove, text_of,
}

with test_tabs

test "every court is listed with its par, and with the stars and the best score so far" {
  tab = open_tab("/")
  tab.click("Courts")
  expect tab.count(css(".court")) == 18 and text_of(tab, ".detail") == "0 of 54 stars"
  tab.click("Close")
  play_moves(tab, "c1<c4")
  tab.click("Next court")
  play_moves(tab, "e1>b1 b1<c1 b1>c1 b1<e1")
  tab.reload()
  tab.press("c")
  expect text_of(tab, ".detail") == "5 of 54 stars"
  expect tab.texts(css(".court small"))[..3] == ["Best 1 · Par 1", "Best 4 · Par 2", "Par 3"]
  expect [1, 2, 3].map(id => tab.count(css("#court-{id} .earned"))) == [3, 2, 0]
  expect text_of(tab, "[aria-current] .name") == "2. Headstand"
}

test "a court that's left in the middle of a move is there to come back to" {
  tab = open_tab("/?court=3")
  click_tiles(tab, "d3 b3 b3")
  tab.click("Courts")
  tab.click(css("#court-2"))
  expect draws(tab, ". . . . wcw3w2w1") and moves_made(tab) == "0"
  expect tab.count(css(".badge-mark")) == 0 and tab.count(css("dialog")) == 0
  tab.click("Courts")
  tab.click(css("#court-3"))
  expect draws(tab, ". . / . . / . wcw2w1") and moves_made(tab) == "1"
}

test "choosing the open court keeps Undo and Redo, unless it's restored" {
  tab = open_tab("/?court=3")
  play_moves(tab, "b3<d3 b3>b1")
  for keys in ["r z", "z y"] {
    tab.press(keys[..1])
    tab.click("Courts")
    tab.click(css("#court-3"))
    tab.press(keys[2..])
    expect moves_made(tab) == "2" and tab.count(css("dialog")) == 0
  }

  play_moves(tab, "b1<b3")
  tab.click("Courts")
  tab.click(css("#court-3"))
  expect moves_made(tab) == "0" and draws(tab, ". . . . / . . . . / . wc w2 w1")
}

test "the game's keys do nothing behind a dialog" {
  tab = open_tab("/?court=3")
  play_moves(tab, "b3<d3")
  tab.click("Courts")
  tab.press("z")
  tab.press("escape")
  expect moves_made(tab) == "1" and tab.count(css("dialog")) == 0
}

test "today's earthquake goes by the player's own date, and is remembered" {
  (zone, offset) = each(("Pacific/Kiritimati", 14h), ("Pacific/Honolulu", -10h))
  today = time.date(Clock.now() + offset)
  tab = open_blank_tab()
  tab.set_time_zone(zone)
  tab.visit("/")
  tab.click("Mute")
  tab.click("Courts")
  expect text_of(tab, "#daily small") == "The same ruin for everyone today."
  tab.click(css("#daily"))
  expect tab.address().ends_with("?court={today}")
  solution = quake.of_day(today).solution
  play_moves(tab, write_moves(solution))
  tab.click("Courts")
  expect text_of(tab, "#daily small") == "Restored in {solution.size} moves."
}

test "choosing today's earthquake while it's open only closes the list" {
  tab = open_tab("/")
  tab.click("Courts")
  tab.click(css("#daily"))
  play_moves(tab, write_moves(quake.of_day(time.date(Clock.now())).solution[..2]))
  tab.press("z")
  tab.click("Hint")
  wait(2s)
  before = tab.screen()
  tab.click("Courts")
  tab.click(css("#daily"))
  expect tab.screen() == before and tab.is_enabled("Redo")
}

test "any earthquake has an address that opens it again" {
  tab = open_tab("/")
  tab.click("Courts")
  tab.click(css("#any-quake"))
  friend = open_tab(tab.address(), browser: "friend")
  expect text_of(friend, "h2").starts_with("Earthquake ") and friend.screen() == tab.screen()
}

const ann_and_bos = "<b>Ann & Bo's</b> 柱?#"

fn made_cards(tab: BrowserTab) -> Text { text_of(tab, ".made .name, .made small") }

test "made courts are listed once, the latest first, and Remove keeps their scores and games" {
  tab = open_page("/?court={untitled()}")
  play_moves(tab, "c3<e3 c3>c1 c1<c3")
  tab.visit("/?court={ann_and_bo()}")
  play_moves(tab, "c2<b2")
  tab.reload()
  tab.click("Courts")
  expect made_cards(tab) == "{ann_and_bos}|Par 3|Untitled court|Best 3 · Par 3"
  expect tab.count(css(".made .plan")) == 2 and tab.count(css(".made:last-child .earned")) == 3
  expect text_of(tab, ".detail") == "0 of 54 stars"

  tab.click(css("#court-1"))
  tab.click("Courts")
  remove(tab, ann_and_bos)
  expect made_cards(tab) == "Untitled court|Best 3 · Par 3" and tab.is_focused(css("#made-courts"))
  remove(tab, "Untitled court")
  tab.reload()
  tab.click("Courts")
  expect made_cards(tab) == ""

  tab.visit("/?court={ann_and_bo()}")
  expect moves_made(tab) == "1"
  tab.visit("/?court={untitled()}")
  tab.click("Courts")
  expect made_cards(tab) == "Untitled court|Best 3 · Par 3|{ann_and_bos}|Par 3"
  tab.click(css("#court-{ann_and_bo()}"))
  expect moves_made(tab) == "1" and text_of(tab, "#par") == "3"
  tab.click("Courts")
  expect made_cards(tab).starts_with(ann_and_bos)
}

test "a court that's left during its search gets its par, and one that's removed stays removed" {
  set_time_limit(120s)
  tab = open_tab("/?court={too_hard(name: "Kept")}")
  tab.visit("/?court={too_hard(name: "Dropped")}")
  tab.click("Courts")
  expect made_cards(tab) == "Dropped|Par …|Kept|Par …"
  remove(tab, "Dropped")
  expect becomes_true(30s, () => made_cards(tab) == "Kept|Par at most 16")
  expect text_of(tab, "#par") == "at most 16"
}

test "a card shows the par that was saved, without waiting for a search" {
  progress = `{"best":{"ID":24},"listed":{"ID":{"moves":22,"is_fewest":false}}}`
  tab = open_page("/", progress: progress.replace("ID", older_id))
  tab.click("Courts")
  expect text_of(tab, ".made small") == "Best 24 · Par at most 22"
  expect tab.count(css(".made .earned")) == 2
}

// Saved progress that lists these courts, with no par yet.
fn listing(ids: [Text]) -> Text {
  `{"listed": {` + ids.map(id => "\"{id}\": null").join(",") + "}}"
}

test "a listed id that has been damaged has no card" {
  tab = open_page("/", progress: listing([untitled(), "made-x"]))
  tab.click("Courts")
  expect made_cards(tab) == "Untitled court|Par 3"
}

fn question(tab: BrowserTab) -> Text { text_of(tab, "dialog.confirm") }

test "Remove asks first, and the link lists the court again with its score and its game" {
  tab = open_page("/?workshop")
  play_moves(tab, "c1>c3 c3<c1 c3>e3")
  finish_as(tab, "First")
  link = tab.address()
  play_moves(tab, "c3<e3 c3>c1 c1<c3")
  tab.click("Start over")
  play_moves(tab, "c3<e3")
  enter_workshop(tab)
  tab.click("Start over")
  play_moves(tab, "c1>a1 b1<a1 b1>b2 b2<b1 b2>c2")
  finish_as(tab, "Second")
  tab.click("Courts")
  for decline in ["escape", "enter", "space"] {
    tab.click("Remove First")
    expect made_cards(tab) == "Second|Par 3|First|Best 3 · Par 3"
    expect question(tab).contains("First")
      and question(tab).contains("Only its link can open it again.")
    tab.press(decline)
    expect question(tab) == "" and made_cards(tab) == "Second|Par 3|First|Best 3 · Par 3"
  }

  remove(tab, "First")
  expect made_cards(tab) == "Second|Par 3"
  tab.visit(link)
  tab.click("Courts")
  expect made_cards(tab) == "First|Best 3 · Par 3|Second|Par 3" and moves_made(tab) == "1"
}

test "a court that's removed from the workshop isn't brought back by a reload there" {
  tab = open_page("/?workshop")
  play_moves(tab, "c1>c3")
  finish_as(tab, "Trial")
  enter_workshop(tab)
  tab.click("Courts")
  remove(tab, "Trial")
  tab.reload()
  tab.click("Courts")
  expect tab.count(css(".made")) == 0
}

test "a court that's removed while it's open isn't listed by a move, but is by a plain visit" {
  tab = open_page("/?workshop")
  play_moves(tab, "c1>c3")
  finish_as(tab, "")
  tab.click("Courts")
  remove(tab, "Untitled court")
  tab.click("Close")
  play_moves(tab, "c1<c3")
  tab.click("Courts")
  expect made_cards(tab) == ""
  tab.visit("/")
  tab.click("Courts")
  expect made_cards(tab) == "Untitled court|Best 1 · Par 1"
}

// Made courts that are named by their numbers.
fn numbered_ids(count: Int) -> List<Text> {
  List.filled_by(count, i => made_id(draft_of("c1>c3"), "No. {i}"))
}

test "a double click or tap on Remove doesn't answer, whatever its second half lands on" {
  set_time_limit(120s)
  by_finger = each(false, true)
  tab = open_page("/", progress: listing(numbered_ids(12)), size: (390, 400))
  tab.click("Courts")
  tab.click("Remove No. 7")
  boxes = tab.bounding_boxes(css("dialog.confirm button"))
  tab.press("escape")

  // The list is scrolled to bring a Remove under each of the question's buttons, and then clear of
  // it.
  for (x, y) in boxes.map(box => (box.x + box.width / 2.0, box.y + box.height / 2.0))
      + [(70.0, 370.0)] {
    name = ["Remove No. 8", "Remove No. 7", "Remove No. 6"].first_where(label => {
      box = tab.bounding_box(label)
      box.x <= x <= box.x + box.width
    }) else panic("no Remove is in line with it")

    tab.scroll_by(css("dialog"), 0.0, tab.bounding_box(name).y + 10.0 - y)
    wait(1s)
    if by_finger {
      for target in [name, css("dialog.confirm")] {
        under = tab.bounding_box(target)
        tab.finger_down(target, x - under.x, y - under.y)
        tab.finger_up()
      }
    } else {
      box = tab.bounding_box(name)
      tab.point_at(name, x - box.x, y - box.y)
      tab.double_click(name)
    }

    expect question(tab) != "" and tab.count(css(".made")) == 12
    tab.press("escape")
  }
}

test "a key that's held on Remove doesn't answer, and nor does it ask again once it has answered" {
  key = each("enter", "space")
  tab = open_page("/", progress: listing(numbered_ids(2)), size: (390, 400))
  tab.click("Courts")
  tab.focus("Remove No. 1")
  for is_asked in [true, false] {
    tab.key_down(key)
    for _ in 0..5 {
      wait(300ms)
      tab.key_repeat(key)
      expect key == "space" or (question(tab) != "") == is_asked
    }

    tab.key_up(key)
    expect (question(tab) != "") == is_asked and tab.count(css(".made")) == 2
  }
}
