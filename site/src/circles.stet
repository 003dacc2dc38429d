// A circle is a stretch of a way that ends with the drums just where it began. Circles may overlap,
// so that leaving out one keeps a part of another.
//
// A made court's address opens only if its way has no circle, and Finish writes what's left here.
// So a change to which moves are kept can change addresses, and test/addresses.stet would notice.
import ./court { Court, Move, goes_on_wherever_paved, restores, restores_wherever_paved }
import ./drums { Drum }
import ./game { reached }
import ./grid { Spot }

type Arrangement = List<List<Drum>>

// How best to go on from some point of a way: skip to its move number `at`, with `moves` to make.
data Exit { at: Int, moves: Int }

// The shortest that's left of a way when there's no tile to avoid.
pub fn without_circles(start: Court, way: [Move]) -> List<Move> {
  claim result.size <= way.size
  claim if restores(start, way) { restores(start, result) }

  leave_out(start, way) else panic("no tile is avoided")
}

// Leaves out whichever circles leave the fewest moves. It's none if every choice keeps a move that
// crosses an avoided tile.
pub fn leave_out(start: Court, way: [Move], avoided: [Spot] = []) -> List<Move>? {
  claim if result is some(kept) {
    skips_only_circles(start, way, kept, 0)
      and kept.size <= way.size
      and every move in kept { way.has(move) and avoids(move, avoided) }
  }

  claim every other: List<Move> {
    if skips_only_circles(start, way, other, 0)
        and (every move in other { avoids(move, avoided) }) {
      result is some(kept) and kept.size <= other.size
    }
  }

  claim if every move in way { avoids(move, avoided) } { result is not none }
  claim if result is some(kept) and restores(start, way) {
    restores(start, kept) and restores_wherever_paved(start, kept)
  }

  arrangements = arrangements_along(start, way)
  exits = best_exits(arrangements, way, avoided)
  prove every other: List<Move> {
    if skips_only_circles(start, way, other, 0)
        and (every move in other { avoids(move, avoided) }) {
      takes_at_most(exits[0], other.size)
    }
  } by {
    none_is_shorter(start, way, avoided, arrangements, exits, other, 0)
  }

  prove every from in 0..=way.size { skips_only_circles(start, way, way[from..], from) }

  var kept = List<Move>(), exit = try exits[0]
  spec var from = 0
  while exit.at < way.size {
    invariant kept.size <= from <= way.size and exits[from] == exit
    invariant exits[0] is some(first) and first.moves == kept.size + exit.moves
    invariant leads_to(start, way, kept, from)

    kept.push(way[exit.at])
    spec from = exit.at + 1
    exit = exits[exit.at + 1] else panic("an exit leads nowhere")
  }

  proof joins_up(start, way, kept, from, [])
  prove if restores(start, way) { restores_wherever_paved(start, kept) } by {
    still_restores(start, way, kept, 0)
  }

  kept
}

// Where the drums are before each move, and after the last.
fn arrangements_along(start: Court, way: [Move]) -> List<Arrangement> {
  claim shows_circles(result, start, way) and every at in 0..way.size { is_made(start, way, at) }
  claim every move in way { start.paves(move.line) }

  var court = start, arrangements: List<Arrangement> = [start.stacks.values()]
  for done, move in way {
    invariant arrangements.size == done + 1
    invariant identical(reached(start, way[..done]), some(court))
    invariant court.stacks.keys() == start.stacks.keys() and identical(court.bases, start.bases)
    invariant every at in 0..done { is_made(start, way, at) }
    invariant every at in 0..done { start.paves(way[at].line) }
    invariant every i in 0..=done {
      reached(start, way[..i]) is some(passed)
        and passed.stacks.keys() == start.stacks.keys()
        and identical(passed.bases, start.bases)
        and passed.stacks.values() == arrangements[i]
    }

    court.play(move) catch _ { panic("the rules refuse a move of a known way") }
    arrangements.push(court.stacks.values())
  }

  prove every one: Court {
    every other: Court {
      if one.stacks.keys() == other.stacks.keys() and identical(one.bases, other.bases) {
        one.has_drums_of(other) == (one.stacks.values() == other.stacks.values())
      }
    }
  }

  arrangements
}

// Works back from the end of the way. Of two exits that are as good, the later one is kept.
fn best_exits(arrangements: [Arrangement], way: [Move], avoided: [Spot]) -> List<Exit?> {
  proved require arrangements.size == way.size + 1
  claim are_best(result, arrangements, way, avoided)

  var exits = List<Exit?>.filled(way.size + 1, none), best = Map<Arrangement, Exit>()
  exits[way.size] = Exit { at: way.size, moves: 0 }
  best[arrangements[way.size]] = Exit { at: way.size, moves: 0 }
  for at in reverse 0..way.size {
    invariant exits.size == way.size + 1
    invariant every from in at..=way.size {
      is_best(exits[from], arrangements[from], from, exits, arrangements, way, avoided)
    }

    invariant every arrangement: Arrangement {
      is_best(best.get(arrangement), arrangement, at, exits, arrangements, way, avoided)
    }

    exits[at] = best.get(arrangements[at])
    next = exits[at + 1] else continue
    if avoided.any(spot => way[at].line.has(spot)) { continue }
    if exits[at] is some(later) and later.moves <= next.moves + 1 { continue }
    exits[at] = Exit { at, moves: next.moves + 1 }
    best[arrangements[at]] = Exit { at, moves: next.moves + 1 }
  }

  exits
}

proof fn joins_up(start: Court, way: [Move], kept: [Move], to: Int, rest: [Move]) {
  require leads_to(start, way, kept, to) and skips_only_circles(start, way, rest, to)
  claim skips_only_circles(start, way, kept + rest, 0)

  move = kept.last() else return
  earlier = kept[..kept.size - 1]
  prove every from in 0..to {
    if leads_to(start, way, earlier, from) and is_circle(start, way, from, to - 1) {
      skips_only_circles(start, way, earlier + ([move] + rest), 0)
    }
  } by {
    joins_up(start, way, earlier, from, [move] + rest)
  }
}

// What's left of a way still restores the temple, on any ground that has its own lines paved.
proof fn still_restores(start: Court, way: [Move], kept: [Move], from: Int) {
  require every at in 0..way.size { is_made(start, way, at) }
  require restores(start, way) and skips_only_circles(start, way, kept, from)
  claim reached(start, way[..from]) is some(court) and restores_wherever_paved(court, kept)

  if kept.is_empty() {
    leaves_the_rest(start, way, way.size)
    return
  }

  prove every at in from..way.size {
    if skips_only_circles(start, way, kept[1..], at + 1) {
      reached(start, way[..at]) is some(court)
        and restores_wherever_paved(court, [way[at]] + kept[1..])
    }
  } by {
    still_restores(start, way, kept[1..], at + 1)
    prove is_made(start, way, at)
    if reached(start, way[..at]) is some(before) and reached(start, way[..at + 1]) is some(after) {
      goes_on_wherever_paved(before, way[at], after, kept[1..])
    }
  }
}

proof fn leaves_the_rest(start: Court, way: [Move], done: Int) {
  require every at in 0..way.size { is_made(start, way, at) }
  require restores(start, way) and 0 <= done <= way.size
  claim reached(start, way[..done]) is some(court) and restores(court, way[done..])

  if done > 0 { leaves_the_rest(start, way, done - 1) }
}

proof fn none_is_shorter(
  start: Court,
  way: [Move],
  avoided: [Spot],
  arrangements: [Arrangement],
  exits: [Exit?],
  other: [Move],
  from: Int,
) {
  require shows_circles(arrangements, start, way) and are_best(exits, arrangements, way, avoided)
  require 0 <= from <= way.size and skips_only_circles(start, way, other, from)
  require every move in other { avoids(move, avoided) }
  claim takes_at_most(exits[from], other.size)

  if other.is_empty() { return }
  prove every at in from..way.size {
    if skips_only_circles(start, way, other[1..], at + 1) {
      takes_at_most(exits[at + 1], other.size - 1)
    }
  } by {
    none_is_shorter(start, way, avoided, arrangements, exits, other[1..], at + 1)
  }
}

// The rest of this file is the words that the claims use.

// `kept` is what's left of `way[from..]` when some of its circles, or none, are left out.
pub spec fn skips_only_circles(start: Court, way: [Move], kept: [Move], from: Int) -> Bool {
  move = kept.first() else return is_circle(start, way, from, way.size)
  any at in from..way.size {
    is_circle(start, way, from, at)
      and way[at] == move
      and skips_only_circles(start, way, kept[1..], at + 1)
  }
}

// The same for `way[..to]`, whose last move is kept.
spec fn leads_to(start: Court, way: [Move], kept: [Move], to: Int) -> Bool {
  move = kept.last() else return to == 0
  0 < to <= way.size and way[to - 1] == move and any from in 0..to {
    is_circle(start, way, from, to - 1) and leads_to(start, way, kept[..kept.size - 1], from)
  }
}

spec fn is_circle(start: Court, way: [Move], from: Int, to: Int) -> Bool {
  0 <= from <= to <= way.size
    and reached(start, way[..from]) is some(before)
    and reached(start, way[..to]) is some(after)
    and after.has_drums_of(before)
}

pub spec fn avoids(move: Move, tiles: [Spot]) -> Bool {
  every spot in tiles { not move.line.has(spot) }
}

// The rules allow the way's move number `at`, and it leads to the next court.
spec fn is_made(start: Court, way: [Move], at: Int) -> Bool {
  0 <= at < way.size
    and reached(start, way[..at]) is some(before)
    and reached(start, way[..at + 1]) is some(after)
    and before.allows(way[at])
    and after.follows(before, way[at])
}

spec fn shows_circles(arrangements: [Arrangement], start: Court, way: [Move]) -> Bool {
  arrangements.size == way.size + 1 and every to in 0..=way.size {
    every from in 0..=to {
      is_circle(start, way, from, to) == (arrangements[from] == arrangements[to])
    }
  }
}

spec fn are_best(
  exits: [Exit?],
  arrangements: [Arrangement],
  way: [Move],
  avoided: [Spot],
) -> Bool {
  exits.size == way.size + 1 and arrangements.size == way.size + 1 and every from in 0..=way.size {
    is_best(exits[from], arrangements[from], from, exits, arrangements, way, avoided)
  }
}

// Of the visits to an arrangement in `way[from..]`, this is one that leaves the fewest moves.
spec fn is_best(
  exit: Exit?,
  arrangement: Arrangement,
  from: Int,
  exits: [Exit?],
  arrangements: [Arrangement],
  way: [Move],
  avoided: [Spot],
) -> Bool {
  require 0 <= from and exits.size == way.size + 1 and arrangements.size == way.size + 1

  (if exit is some(it) {
    from <= it.at <= way.size
      and arrangements[it.at] == arrangement
      and moves_after(it.at, exits, way, avoided) == it.moves
  })
    and every at in from..=way.size {
      if arrangements[at] == arrangement and moves_after(at, exits, way, avoided) is some(moves) {
        takes_at_most(exit, moves)
      }
    }
}

// How many moves are left if the way goes on at `at`, or none if it can't.
spec fn moves_after(at: Int, exits: [Exit?], way: [Move], avoided: [Spot]) -> Int? {
  require 0 <= at <= way.size and exits.size == way.size + 1

  if at == way.size { return 0 }
  if avoids(way[at], avoided) { (try exits[at + 1]).moves + 1 } else { none }
}

spec fn takes_at_most(exit: Exit?, moves: Int) -> Bool { exit is some(it) and it.moves <= moves }
