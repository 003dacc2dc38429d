import test_tabs { BrowserTab, css }
import ./helpers { ann_and_bo, draft_of, fourteen_moves, made_id, too_hard }
import ./page_helpers { draws, found_par, hint_of, moves_made, open_page, play_moves, text_of }

with test_tabs

fn result_of(tab: BrowserTab) -> Text {
  "{tab.count(css(".victory .earned"))}|{text_of(tab, ".victory h3, .victory p")}"
}

test "an address alone opens a made court, whose par is the fewest moves and not its maker's" {
  tab = open_page("/?court={ann_and_bo()}")
  expect text_of(tab, "h2") == "<b>Ann & Bo's</b> 柱?#" and text_of(tab, "#par") == "3"
  expect draws(tab, ". . w1 / . wc w2")
  play_moves(tab, "c2<b2")
  tab.visit("/")
  expect moves_made(tab) == "1" and hint_of(tab).ends_with("From here it takes 2 moves.")
  play_moves(tab, "c2>c3 c1<c3")
  expect result_of(tab) == "3|Restored in 3 moves|It can't be done in fewer."
}

test "a par that the search can't find is at most the maker's moves, which can be beaten" {
  set_time_limit(180s)
  tab = open_page("/?court={too_hard()}")
  expect text_of(tab, "#par") == "…"
  expect hint_of(tab).ends_with("From here it takes at most 16 moves.")
  expect text_of(tab, "#par") == "at most 16"

  play_moves(tab, "a1>a5 a1<a5 a1>a5 a1<a5 {fourteen_moves}")
  expect result_of(tab) == "2|Restored in 18 moves|It can be done in 16."
  tab.click("Try for at most 16")
  play_moves(tab, "a1>a5 a1<a5 {fourteen_moves}")
  expect result_of(tab) == "3|Restored in 16 moves|That matches its maker."
  tab.click("Start over")
  play_moves(tab, fourteen_moves)
  expect result_of(tab) == "3|Restored in 14 moves|That beats its maker's 16."
}

test "a court can be played while its par is searched for, and the result waits for that" {
  set_time_limit(120s)
  tab = open_page("/?court={too_hard()}")
  tab.set_frame_rate(1)
  play_moves(tab, fourteen_moves)
  expect moves_made(tab) == "14" and text_of(tab, "#par") == "…" and tab.count(css(".victory")) == 0
  tab.set_frame_rate(60)
  expect found_par(tab) == "at most 16" and tab.is_visible("That beats its maker's 16.")
}

test "the same ruin at another address has its own hint, game and score" {
  draft = draft_of("c1>c3 c3<c1")
  (first, second) = (made_id(draft, "A"), made_id(draft, "B"))
  tab = open_page("/?court={first}")
  tab.visit("/?court={second}")
  expect hint_of(tab).ends_with("2 moves.")
  tab.click("Courts")
  tab.click(css("#court-{first}"))
  expect tab.count(css(".hint")) == 0
  play_moves(tab, "c3>c1 c1<c3")
  tab.click("Undo")
  tab.click("Courts")
  expect text_of(tab, ".made small") == "Best 2 · Par 2|Par 2"
  tab.click(css("#court-{second}"))
  expect moves_made(tab) == "0"
}
