import ./helpers { all_moves }
import ./levels { levels }
import ./notation { write_move }

test "every move that the rules allow can be chosen, by just one grip and landing" (
  level: u8,
  picks: [u8; 4],
) {
  ruin = levels[level % levels.size].ruin
  var court = ruin.court
  for pick in picks {
    offered = ruin.spots().flat_map(spot => choices(ruin, court, spot))
    expect offered.map(write_move).sorted() == all_moves(court).map(write_move).sorted()
    move = offered[pick % offered.size]
    expect intended(court, move.grip(), move.landing()) == move
    court.play(move)
  }
}

test "a drag from a top drum to its badge, or to its arrow's head, makes that move, in every court" {
  for found in levels {
    var court = found.ruin.court
    for played in found.solution {
      for move in all_moves(court) {
        top = camera.center(move.grip(), z: F64(court.height(move.grip())) * drum_height)
        badge = camera.center(move.landing(), z: F64(court.height(move.landing())) * drum_height)
        from = camera.project(top)
        expect dragged(found.ruin, court, move.grip(), from, camera.project(badge)) == move

        head = camera.center(
          move.landing(),
          z: F64(court.after(move).height(move.landing())) * drum_height,
        )
        expect dragged(found.ruin, court, move.grip(), from, camera.project(head)) == move
      }

      court.play(played)
    }
  }
}
