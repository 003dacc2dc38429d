import ./helpers { all_moves, court_of }
import ./levels { levels }
import ./notation { write_move }

test "a packed court has just the moves that the rules allow, with the same results" (
  level: u8,
  choices: List<u8>,
) {
  compare_along(levels[level % levels.size].ruin.court, choices[..min(choices.size, 6)])
}

fn compare_along(start: Court, choices: [u8]) {
  layout = Layout(start)
  var court = start, position = layout.start()
  for choice in choices {
    steps = layout.steps(position)
    expect steps.map(step => write_move(step.move)).sorted()
      == all_moves(court).map(write_move).sorted()

    step = steps[choice % steps.size]
    court.play(step.move)
    position = step.position
    expect layout.unpack(position) == court
  }
}

// No level is as large as the notation allows, or has a stack as tall as its court is wide.
test "the moves are the same along the edges of the largest court" (choices: [u8; 12]) {
  rows =
    "w1w2w3w4wcr1r2r3 . . . . . . ." + " / . . . . . . . .".repeat(6) + " / g1 . # . g2 g3 g4 gc"
  compare_along(court_of(rows), choices)
}

test "the goal is the restored temple" {
  for found in levels {
    layout = Layout(found.ruin.court)
    expect layout.unpack(layout.goal()).is_restored()
  }
}
