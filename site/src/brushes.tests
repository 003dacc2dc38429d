// Which tile a click or a tap means while ground is being laid.
import random
import test_tabs { css }
import ./draft { Draft }
import ./helpers { all_moves, design_of, hidden_rubble_draft }
import ./notation { spot_name }
import ./page_helpers {
  finish_as, floor_of, found_par, ground_of, moves_made, open_page, press_at, refusal, tile,
}

with test_tabs

test "a click or a tap on a floor that three stacks hide paves it" {
  set_time_limit(120s)
  (width, height, by_finger) = each((1280, 800, false), (390, 780, true))
  tab = open_page("/?workshop", draft: hidden_rubble_draft())
  tab.resize(width, height)
  tab.click("Paving")
  press_at(tab, floor_of("c3"), by_finger: by_finger)
  expect ground_of(tab) == "" and moves_made(tab) == "8"
  finish_as(tab, "")
  expect found_par(tab) == "8"
}

test "Water means the floor under a click, and Topple means the stack that stands in front" {
  tab = open_page("/?workshop", draft: hidden_rubble_draft())
  tab.press("6")
  tab.press_in(tile("c3"), "enter")
  tab.click("Water")
  press_at(tab, floor_of("c3"))
  expect ground_of(tab) == "c3: water"
  press_at(tab, floor_of("d5"))
  expect refusal(tab) == "There's a drum on that tile."
  tab.click("Topple")
  (x, y) = floor_of("d5")
  press_at(tab, (x, y - 5.0 * 33.42))
  expect tab.attribute(tile("d5"), "aria-pressed") == "true"
}

// A ruin that's made at random, by a maker who raises the tallest stack that they can.
fn towering_draft(seed: Int) -> Draft {
  var draft = Draft(design_of(6, 6, 5, "a1 c1 e1")), dice = random.new(seed)
  for count in 0..40 {
    moves = all_moves(draft.court)
    rises = moves.filter(move => move.motion == :rise and move.line.foot.y > 0)
    tallest = if count >= 36 { rises.max_by(move => move.line.length()) } else { none }
    draft.play(tallest else dice.choice(moves) else panic("there's no move"))
  }

  draft
}

test "with a ground brush, the drums are faint and each part of every floor means its own tile" {
  set_time_limit(180s)
  (seed, brush, by_finger) = each((1, "Rubble", false), (2, "Water", true), (3, "Paving", false))
  draft = towering_draft(seed)
  tab = open_page("/?workshop", draft: draft)
  tab.click(brush)
  var dice = random.new(seed)
  for spot in draft.temple.spots() {
    corner =
      (if dice.chance(0.5) { 0.45 } else { -0.45 }, if dice.chance(0.5) { 0.45 } else { -0.45 })
    for (east, south) in [(0.0, 0.0), corner] {
      press_at(tab, floor_of(spot_name(spot), east: east, south: south), by_finger: by_finger)
      expect tab.is_focused(tile(spot_name(spot)))
    }
  }

  expect tab.count(css(".faint .drum")) == 15
  for other in ["Topple", "White"] {
    tab.click(other)
    expect tab.count(css(".faint")) == 0
  }
}
