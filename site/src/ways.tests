import ./helpers { played, wander }
import ./levels { levels }
import ./notation { read_moves, write_moves }

fn moves_of(text: Str) -> List<Move> { read_moves(text) else panic("those aren't moves") }

// The way that's chosen after these moves in the third court. Its solution is b3<d3 b3>b1 b1<b3.
fn chosen(moves: Str, found: Str) -> Text {
  game = Game.replay(levels[2].ruin.court, moves_of(moves))
  write_moves(choose(game, levels[2].solution, if found == "" { none } else { moves_of(found) }))
}

test chosen {
  "", ""                       => "b3<d3 b3>b1 b1<b3"
  "d3<c3", ""                  => "d3>c3 b3<d3 b3>b1 b1<b3"
  "b3<d3 b3>b1", ""            => "b1<b3"
  "d3<c3 d3>c3 d3<c3", ""      => "d3>c3 b3<d3 b3>b1 b1<b3"
  "b3<d3", "b3>b1 b1<b3"       => "b3>b1 b1<b3"
  "d3<c3", "b3<d3 b3>b1 b1<b3" => "d3>c3 b3<d3 b3>b1 b1<b3"
}

test "a way that retraces the player's steps leaves out their circles" (number: u8, seed: u16) {
  level = levels[number % levels.size]
  game = Game.replay(level.ruin.court, wander(level.ruin.court, seed % 60, seed))
  var court = copy game.court, passed = List<Court>()
  for move in choose(game, level.solution, none) {
    passed.push(court)
    court.play(move)
    expect not passed.has(court)
  }

  expect court.is_restored()
}
