// What the page says about drums and moves.
import ./brushes { Brush }
import ./court { Court, Move, Refusal }
import ./design
import ./draft { Draft, Objection }
import ./drums { Cut, Drum }
import ./grid { Spot }
import ./notation { Ruin, spot_name }
import ./rating { Par }

// The number that's carved on a drum.
pub table numeral(cut: Cut) -> Str {
  :first   => "I"
  :second  => "II"
  :third   => "III"
  :fourth  => "IV"
  :capital => ""
}

fn drum_name(drum: Drum) -> Text {
  "{drum.stone.name} {if drum.cut == :capital { "top" } else { numeral(drum.cut) }}"
}

// A tile, for someone who can't see it. Its drums are listed from the bottom up.
pub fn tile_label(ruin: Ruin, court: Court, spot: Spot, is_marked: Bool) -> Text {
  var parts = court.stack(spot).map(drum_name)
  if court.bases.get(spot) is some(stone) { parts.insert(0, "{stone.name} base") }
  if ruin.obstacles.get(spot) is some(obstacle) { parts.push(obstacle.name) }
  if is_marked { parts.push("marked for paving") }
  "{spot_name(spot)}: {if parts.is_empty() { "clear" } else { parts.join(", ") }}"
}

pub fn explain(refusal: Refusal, move: Move, ruin: Ruin, court: Court) -> Text {
  match refusal {
    :wrong_height => "A stack falls whole, or not at all."
    :no_room(spot) => "No room to fall: {blocker(ruin, spot)}."
    :broken_line(spot) if court.height(spot) > 1 => "A standing stack breaks that line."
    :broken_line(spot) if spot == move.line.foot => "A line has to rise on one of its own drums."
    :broken_line(_) => "That line is broken. It needs a drum on every tile."
  }
}

fn blocker(ruin: Ruin, spot: Spot) -> Text {
  if not ruin.has(spot) { return "it would go over the edge" }
  if ruin.obstacles.get(spot) is some(obstacle) { return "there's {obstacle.name} in the way" }
  "there's a drum in the way"
}

pub fn object(objection: Objection) -> Text {
  match objection {
    :flawed(:size) => "A court has {design.shortest_side} to {design.longest_side} tiles each way."
    :flawed(:height) =>
      "A column has {design.least_height} to {design.greatest_height} drums, counting its top."
    :flawed(:no_column) => "A temple needs at least one column."
    :flawed(:off_back_row) => "A column has to stand in the back row."
    :flawed(:base_cut_off) => "That would cut off a column's base."
    :flawed(:base_covered) => "That would cover a column's base."
    :flawed(:stray_obstacle) => "That tile is off the court."
    :already_toppled => "Size, height and columns can be changed only before the first move. Start over to change them."
    :drum_in_the_way => "There's a drum on that tile."
    :too_many_moves => "A ruin can take {draft.most_moves} moves, and no more."
  }
}

pub const no_way_home =
  "No way was found to restore the temple on this ground. Pave the marked tiles."

// What to do next in the workshop.
pub fn guide(work: Draft, brush: Brush?) -> Text {
  is_building = work.moves().is_empty()
  match brush {
    none if is_building => "Build your temple. Then topple it, as you would a stack in the game."
    none => "Topple and raise for up to {draft.most_moves} moves, and then choose Finish. The ground can still be changed."
    some(chosen) => match chosen.stone {
      none if is_building =>
        "Choose tiles for {chosen.name}. When the temple is ready, choose Topple."
      none => "Choose tiles for {chosen.name}. Then choose Topple to go on, or Finish."
      some(_) if not is_building => object(:already_toppled)
      some(stone) if work.design.columns.has(stone) => "Choose a tile of the back row to move the {stone.name} column, or its base to take it away."
      some(stone) => "Choose a tile of the back row for the {stone.name} column."
    }
  }
}

// What to do next with a stack of this height, which has this many moves.
pub table prompt(height: Int, move_count: Int) -> Str {
  1 | 0 => "A lone drum can't move by itself. It needs another one lying beside it."
  1 | _ => "Choose the drum that will be at the bottom, and the line will rise on it."
  _ | 0 => "This stack has no room to fall in any direction."
  _ | _ => "Choose which way the stack falls."
}

// A hint. `count` is the length of a way that begins with this move.
pub fn advise(move: Move, count: Int, is_shortest: Bool, court: Court) -> Text {
  held = drum_name(court.stack(move.grip()).last() else panic("a hint moves no drum"))
  deed = match move.motion {
    :fall => "Topple the stack under the {held} to the {move.line.direction().name}."
    :rise => "Drag the {held} to the {drum_name(court.stack(move.landing())[0])}."
  }

  if count == 1 { return "{deed} That's the last move." }
  "{deed} From here it takes {if is_shortest { "" } else { "at most " }}{count} moves."
}

// A par is none while it's being searched for.
pub fn par_label(par: Par?) -> Text {
  known = par else return "…"
  "{if known.is_fewest { "" } else { "at most " }}{known.moves}"
}

// What the result says of a temple that was restored in this many moves.
pub fn verdict(moves: Int, goal: Par) -> Text {
  claim (result == "It can't be done in fewer.") == (goal.is_fewest and moves <= goal.moves)

  if moves > goal.moves { return "It can be done in {goal.moves}." }
  if goal.is_fewest { return "It can't be done in fewer." }
  if moves == goal.moves {
    "That matches its maker."
  } else {
    "That beats its maker's {goal.moves}."
  }
}
