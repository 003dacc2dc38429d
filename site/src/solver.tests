import ./helpers { all_moves, court_of, design_of, draft_of, made_id }
import ./drums { Drum }
import ./levels { Level, levels }
import ./made
import ./quake
import ./rating { Par }

// This is less than the page's own limit, so that these courts are solved with room to spare.
const low_limit = 200_000

fn can_restore(court: Court, moves: Int) -> Bool {
  court.is_restored()
    or (moves > 0 and all_moves(court).any(move => can_restore(court.after(move), moves - 1)))
}

test "each level's par is the fewest moves that restore it" {
  set_time_limit(120s)
  for level in levels {
    way = solve(level.ruin.court, limit: low_limit) else panic("{level.name} wasn't solved")
    var court = level.ruin.court
    for move in way { court.play(move) }
    expect court.is_restored() and level.par == Par { moves: way.size, is_fewest: true }
  }
}

// Every arrangement that's no more than this many moves away, by the proved rules alone.
fn within(court: Court, moves: Int) -> Set<List<List<Drum>>> {
  var seen = Set.of([court.stacks.values()]), ring: List<Court> = [court]
  for _ in 0..moves {
    for near in replace(edit ring, []) {
      for move in all_moves(near) {
        far = near.after(move)
        if seen.has(far.stacks.values()) { continue }
        seen.add(far.stacks.values())
        ring.push(far)
      }
    }
  }

  seen
}

expect [0, 1, 2, 3].map(moves => within(court_of("w1 wc ."), moves).size) == [1, 3, 4, 5]

// The pars came from the search, so a move that it overlooked would be missing from both. Any move
// can be rewound, so a shorter way would pass through an arrangement that's near to both ends.
test "a plain search by the proved rules can't beat par" {
  set_time_limit(120s)
  number = each(1..=30)
  expect_unbeatable(levels.get(number - 1) else quake.numbered(number - levels.size))
}

test "nor can it beat a made court's par, if that's called the fewest" (
  shape: u8,
  picks: [u8; 12],
) {
  set_time_limit(120s)
  designs = [
    design_of(3, 3, 2, "a1 b1 c1"), design_of(8, 3, 3, "h1 f1"), design_of(3, 8, 4, "c1"),
    design_of(8, 8, 5, "h1"),
  ]
  var draft = draft_of("", design: designs[shape % designs.size])
  for pick in picks {
    moves = all_moves(draft.court)
    draft.play(moves[pick % moves.size])
  }

  level = made.find(made_id(draft, "")) else return
  way = solve(level.ruin.court, limit: low_limit) else panic("it wasn't solved")
  expect made.settled(level, way).par?.is_fewest == true
  expect_unbeatable(made.settled(level, way))
}

fn expect_unbeatable(level: Level) {
  var temple = copy level.ruin.court
  for move in level.solution { temple.play(move) }
  expect temple.is_restored()

  par = level.par else panic("it has no par")
  outward = par.moves / 2
  near_temple = within(temple, par.moves - 1 - outward)
  for arrangement in within(level.ruin.court, outward) { expect not near_temple.has(arrangement) }
}

test "trying every move finds nothing shorter than the search does" (choices: [u8; 5]) {
  var court = court_of(". Ww1w2wc . Rr1rc / . . . . / . . . #")
  for choice in choices {
    moves = all_moves(court)
    court.play(moves[choice % moves.size])
  }

  way = solve(court, limit: low_limit) else panic("it wasn't solved")
  expect can_restore(court, way.size)
  expect way.is_empty() or not can_restore(court, way.size - 1)
}

test "a search that's done a little at a time finds the same way" {
  var search = Search(levels[8].ruin.court, low_limit), outcome = Outcome.searching
  while outcome == :searching { outcome = search.advance(1) }
  expect outcome is :found(way) and solve(levels[8].ruin.court, limit: low_limit) == way
}

expect solve(court_of("Ww1wc .")) is some([])
expect solve(court_of("Ww1 . wc")) is none
expect solve(levels[17].ruin.court, limit: 500) is none
