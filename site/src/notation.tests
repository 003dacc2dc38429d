test "a court is read tile by tile" {
  ruin = read_ruin("Wr1wc . #\n~ G g4") else panic("it wasn't read")
  expect (ruin.files, ruin.rows) == (3, 2)
  expect ruin.court.stack(Spot { x: 0, y: 0 })
    == [Drum { stone: :red, cut: :first }, Drum { stone: :white, cut: :capital }]
  expect ruin.court.stack(Spot { x: 2, y: 1 }) == [Drum { stone: :green, cut: :fourth }]
  expect ruin.court.bases.values() == [:white, :green]
  expect ruin.obstacles.values() == [:rubble, :water]
  expect ruin.court.stacks.size == 4
}

test "a court that's misspelled isn't read" {
  text = each("", ". .\n.", "w", "w5", "X", "é")
  expect read_ruin(text) is none
}

expect write_moves(read_moves("a1>c1 h8<h2") else []) == "a1>c1 h8<h2"

test "a move that's misspelled isn't read" {
  word = each("", "a1", "a1>a1", "a1<b2", "i1>a1", "a0>a2")
  expect read_move(word) is none
}

test "every move reads back as it was written" {
  ruin = read_ruin(". . . . . . . .\n".repeat(8)) else panic("it wasn't read")
  for foot in ruin.spots() {
    for tip in ruin.spots() {
      line = line_between(foot, tip) else continue
      fall = Move { motion: :fall, line }
      expect read_moves(write_moves([fall, fall.rewound()])) == [fall, fall.rewound()]
    }
  }
}

expect read_ruin(". ".repeat(9)) is none and read_ruin(".\n".repeat(9)) is none
