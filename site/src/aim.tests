import ./helpers { all_moves }
import ./levels { levels }
import ./notation { write_move }

test "every move that the rules allow can be chosen, by just one grip and landing" (
  level: u8,
  picks: [u8; 4],
) {
  ruin = levels[level % levels.size].ruin
  var court = ruin.court
  for pick in picks {
    offered = ruin.spots().flat_map(spot => choices(ruin, court, spot))
    expect offered.map(write_move).sorted() == all_moves(court).map(write_move).sorted()
    move = offered[pick % offered.size]
    expect intended(court, move.grip(), move.landing()) == move
    court.play(move)
  }
}

test "a drag from a top drum to its badge, or to its arrow's head, makes that move, in every court" {
  for found in levels {
    var court = found.ruin.court
    for played in found.solution {
      for move in all_moves(court) {
        top = camera.center(move.grip(), z: F64(court.height(move.grip())) * drum_height)
        badge = camera.center(move.landing(), z: F64(court.height(move.landing())) * drum_height)
        from = camera.project(top)
        expect dragged(found.ruin, court, move.grip(), from, camera.project(badge)) == move

        head = camera.center(
          move.landing(),
          z: F64(court.after(move).height(move.landing())) * drum_height,
        )
        expect dragged(found.ruin, court, move.grip(), from, camera.project(head)) == move
      }

      court.play(played)
    }
  }
}

// Each court as it stands before each move of its solution.
fn positions() -> List<(Ruin, Court)> {
  var found = List<(Ruin, Court)>()
  for level in levels {
    var court = level.ruin.court
    for move in level.solution {
      found.push((level.ruin, court))
      court = court.after(move)
    }
  }

  found
}

// Points down the middle and the sides of whatever stands on a tile.
fn grips(court: Court, spot: Spot) -> List<Point> {
  List.filled_by(court.height(spot) + 1, level => F64(level) * drum_height).flat_map(z => {
    middle = camera.project(camera.center(spot, z: z))
    [-25.0, 0.0, 25.0].map(aside => Point { x: middle.x + aside, y: middle.y })
  })
}

fn middle_of(spot: Spot) -> Point { camera.project(camera.center(spot)) }

// A drag may mean something else only if it's very short, or if it ends on another fall's badge.
fn topples(ruin: Ruin, court: Court, held: Spot, from: Point, to: Point, way: Direction) -> Bool {
  from.distance_to(to) < 30.0
    or dragged(ruin, court, held, from, to) == intended(court, held, held.step(way))
    or all_moves(court).any(move => {
      move.grip() == held
        and move.line.direction() != way
        and middle_of(move.landing()).distance_to(to) < 30.0
    })
}

test "wherever a stack is held, it's toppled the way that it's pushed, with or without room" {
  (way, tiles) = (each(Direction.all), each(0.5, 0.8, 1.5, 3.0))
  push = camera.project(camera.Vector { x: F64(way.dx) * tiles, y: F64(way.dy) * tiles })
  for (ruin, court) in positions() {
    for held in ruin.spots().filter(spot => court.height(spot) > 1) {
      for from in grips(court, held) {
        to = Point { x: from.x + push.x, y: from.y + push.y }
        expect topples(ruin, court, held, from, to, way)
      }
    }
  }
}

test "wherever a stack is held, it's toppled toward the badge that it's carried toward" {
  part = each(0.25, 0.5, 0.75, 1.0)
  for (ruin, court) in positions() {
    for move in all_moves(court).filter(move => move.motion == :fall) {
      badge = middle_of(move.landing())
      for from in grips(court, move.grip()) {
        to = Point { x: from.x + (badge.x - from.x) * part, y: from.y + (badge.y - from.y) * part }
        expect topples(ruin, court, move.grip(), from, to, move.line.direction())
      }
    }
  }
}

test "a drum that's let go on the face of any lone drum in line with it is sent to that one" {
  (aside, down) =
    each((-34.0, 0.0), (34.0, 0.0), (0.0, -21.0), (0.0, 21.0), (-24.0, 14.0), (24.0, -14.0))
  for (ruin, court) in positions() {
    lone = ruin.spots().filter(spot => court.height(spot) == 1)
    for held in lone {
      for foot in lone.filter(spot => spot.x == held.x or spot.y == held.y) {
        face = camera.project(camera.center(foot, z: drum_height))
        (from, to) = (middle_of(held), Point { x: face.x + aside, y: face.y + down })
        expect from.distance_to(to) < 30.0
          or dragged(ruin, court, held, from, to) == intended(court, held, foot)
      }
    }
  }
}
