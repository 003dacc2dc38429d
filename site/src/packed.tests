import ./helpers { all_moves }
import ./levels { levels }
import ./notation { write_move }

test "a packed court has just the moves that the rules allow, with the same results" (
  level: u8,
  choices: List<u8>,
) {
  ruin = levels[level % levels.size].ruin
  layout = Layout(ruin.court)
  var court = ruin.court, position = layout.start()
  for choice in choices[..min(choices.size, 6)] {
    steps = layout.steps(position)
    expect steps.map(step => write_move(step.move)).sorted()
      == all_moves(court).map(write_move).sorted()

    step = steps[choice % steps.size]
    court.play(step.move)
    position = step.position
    expect layout.unpack(position) == court
  }
}

test "the goal is the restored temple" {
  for found in levels {
    layout = Layout(found.ruin.court)
    expect layout.unpack(layout.goal()).is_restored()
  }
}
