import random
import ./helpers { court_of, wander }
import ./levels { levels }
import ./notation { read_moves, write_moves }
import ./quake
import ./solver { solve }

fn moves_of(text: Str) -> List<Move> { read_moves(text) else panic("those aren't moves") }

// The way that's chosen after these moves in the third court. Its solution is b3<d3 b3>b1 b1<b3.
fn chosen(moves: Str, found: Str) -> Text {
  game = Game.replay(levels[2].ruin.court, moves_of(moves))
  write_moves(
    choose(game, levels[2].solution, [], if found == "" { none } else { moves_of(found) })
  )
}

test chosen {
  "", ""                       => "b3<d3 b3>b1 b1<b3"
  "d3<c3", ""                  => "d3>c3 b3<d3 b3>b1 b1<b3"
  "b3<d3 b3>b1", ""            => "b1<b3"
  "d3<c3 d3>c3 d3<c3", ""      => "d3>c3 b3<d3 b3>b1 b1<b3"
  "b3<d3", "b3>b1 b1<b3"       => "b3>b1 b1<b3"
  "d3<c3", "b3<d3 b3>b1 b1<b3" => "d3>c3 b3<d3 b3>b1 b1<b3"
}

test "a way that retraces the player's steps leaves out their circles" (number: u8, seed: u16) {
  level = levels[number % levels.size]
  game = Game.replay(level.ruin.court, wander(level.ruin.court, seed % 60, seed))
  var court = copy game.court, passed = List<Court>()
  for move in choose(game, level.solution, [], none) {
    passed.push(court)
    court.play(move)
    expect not passed.has(court)
  }

  expect court.is_restored()
}

// The stack goes round by c1 to b2, back to c1 and b1, and then straight to b2.
test "of two circles that overlap, it leaves out the one that leaves the shorter way" {
  round = "b1>c1 c1<b1 c1>c2 c2<c1 c2>b2 b2<c2 b2>c2 c2<b2 c2>c1 c1<c2 c1>b1 b1<c1"
  game = Game.replay(court_of("W wcw1 . / . . ."), moves_of("{round} b1>b2 b2<b1"))
  expect write_moves(choose(game, moves_of("b1>a1 a1<b1"), [], none)) == "b2>b1 b1<b2 b1>a1 a1<b1"
}

// The limit is low and keeps changing, so the search often gives up on a way that it had found.
test "hints lead home in no more moves than the first said, however the search fares" (
  number: u8,
  seed: u16,
) {
  level = levels.get(number % 20) else quake.numbered(1 + seed % quake.quake_count)
  var game = Game.replay(level.ruin.court, wander(level.ruin.court, seed % 20, seed))
  var dice = random.new(seed), way = List<Move>(), most = level.solution.size + game.moves.size
  while not game.court.is_restored() {
    found = solve(game.court, limit: dice.below(2) * 3000)
    way = choose(game, level.solution, way, found)
    expect way.size <= most and (found is none or found == way)
    most = way.size - 1

    // A hinted move that rewinds the last one can also be made by Undo.
    if game.moves.last() == way[0].rewound() and dice.chance(0.5) {
      game = Game.replay(game.start, game.moves[..game.moves.size - 1])
    } else {
      game.play(way[0])
    }
  }
}
