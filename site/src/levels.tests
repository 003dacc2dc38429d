test "each level's solution restores its temple, and not before the last move" {
  for found in levels {
    var court = found.ruin.court
    for move in found.solution {
      expect not court.is_restored()
      court.play(move)
    }

    expect court.is_restored()
  }
}

// The roof is level, and rests on all of the columns.
test "a temple's columns are the same height, and stand in the back row" {
  for found in levels {
    drums = found.ruin.court.stacks.values().flat_map(stack => stack)
    for spot, stone in found.ruin.court.bases {
      expect spot.y == 0
      expect drums.count(drum => drum.stone == stone) * found.ruin.court.bases.size == drums.size
    }
  }
}

// The search aims at one arrangement, and the picture tells drums apart by their stone and cut.
test "no two drums or bases of a court are alike, so there's just one restored temple" {
  for found in levels {
    drums = found.ruin.court.stacks.values().flat_map(stack => stack)
    expect Set.of(drums).size == drums.size
    expect Set.of(found.ruin.court.bases.values()).size == found.ruin.court.bases.size
  }
}

expect Set.of(levels.map(found => found.name)).size == 18
expect levels.map(found => found.id) == List.filled_by(18, i => "{i + 1}")
