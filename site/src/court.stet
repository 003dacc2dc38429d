// The rules of the game. Only `Court.play` can move a drum, and its claims say how.
import ./drums { Drum, Stone, is_column }
import ./grid { Line, Spot, has_only_its_own_tiles }

pub type Motion = fall | rise

pub data Move { motion: Motion, line: Line }

// The same move, with time running the other way.
pub fn Move.rewound(self) -> Move {
  Move { motion: if @motion == :fall { :rise } else { :fall }, line: @line }
}

// Takes these moves back, the last one first.
pub fn run_backward(moves: [Move]) -> List<Move> { moves.reversed().map(move => move.rewound()) }

// The tile that the player takes hold of to make a move.
pub fn Move.grip(self) -> Spot {
  if @motion == :fall { @line.foot } else { @line.tip }
}

// The tile where the drum that they hold ends up.
pub fn Move.landing(self) -> Spot {
  if @motion == :fall { @line.tip } else { @line.foot }
}

pub type Refusal = wrong_height | no_room(Spot) | broken_line(Spot)

// `stacks` has an entry for each paved tile, which lists its drums from the bottom up.
pub type Court { pub readonly stacks: Map<Spot, List<Drum>>, pub readonly bases: Map<Spot, Stone> }

pub fn Court.new(take stacks: Map<Spot, List<Drum>>, take bases: Map<Spot, Stone>) -> Court {
  Court { stacks, bases }
}

pub fn Court.stack(self, spot: Spot) -> [Drum] {
  claim if @stacks.has(spot) { result == @stacks[spot] } else { result.is_empty() }

  if @stacks.get(spot) is some(stack) { stack } else { [] }
}

pub fn Court.height(self, spot: Spot) -> Int {
  claim result == if @stacks.has(spot) { @stacks[spot].size } else { 0 }

  @stack(spot).size
}

// Returns why a move can't be made, or none if it can.
pub fn Court.refusal(self, move: Move) -> Refusal? {
  claim (result is none) == @allows(move)

  // The tile that's blamed is on the line, and really is in the way.
  claim if result is some(:no_room(spot)) {
    move.motion == :fall
      and move.line.has(spot)
      and spot != move.line.foot
      and (not @stacks.has(spot) or @height(spot) > 0)
  }

  claim if result is some(:broken_line(spot)) {
    move.motion == :rise and move.line.has(spot) and @height(spot) != 1
  }

  line = move.line
  match move.motion {
    :fall => {
      if @height(line.foot) != line.length() { return :wrong_height }
      for index in 1..line.length() {
        spot = line.at(index)
        if not @stacks.has(spot) or @height(spot) > 0 { return :no_room(spot) }
      }
    }
    :rise => for index in 0..line.length() {
      if @height(line.at(index)) != 1 { return :broken_line(line.at(index)) }
    }
  }

  none
}

pub fn Court.play(edit self, move: Move) {
  claim succeeds == old @allows(move)
  claim if succeeds { @follows(old self, move) } else { identical(self, old self) }

  if @refusal(move) is some(refusal) { fail refusal }
  match move.motion {
    :fall => @fall(move.line)
    :rise => @rise(move.line)
  }
}

// The court as a move would leave it, which is as it was if the move is refused.
pub fn Court.after(self, move: Move) -> Court {
  claim never panics
  claim if @allows(move) { result.follows(self, move) } else { identical(result, self) }

  var court = self
  court.play(move) catch _ { return self }
  court
}

fn Court.fall(edit self, line: Line) {
  proved require @stands_on(line)
  claim @lies_along(line, old @stack(line.foot))
  claim @rearranges(old self, line)

  spec column = @stack(line.foot)
  for index in reverse 1..line.length() {
    invariant @rearranges(old self, line)
    invariant @stack(line.foot) == column[..index]
    invariant every i in 1..index { @height(line.at(i)) == 0 }
    invariant every i in index..line.length() { @stack(line.at(i)) == [column[i]] }

    @move_top(line.foot, line.at(index))
  }
}

fn Court.rise(edit self, line: Line) {
  proved require @allows(Move { motion: :rise, line })
  claim @stands_on(line) and (old self).lies_along(line, @stack(line.foot))
  claim @rearranges(old self, line)

  for index in 1..line.length() {
    invariant @rearranges(old self, line)
    invariant @height(line.foot) == index
    invariant every i in 0..index { old @stack(line.at(i)) == [@stack(line.foot)[i]] }
    invariant every i in 1..index { @height(line.at(i)) == 0 }
    invariant every i in index..line.length() { @stack(line.at(i)) == old @stack(line.at(i)) }

    @move_top(line.at(index), line.foot)
  }
}

fn Court.move_top(edit self, from: Spot, to: Spot) {
  proved require from != to and @height(from) > 0 and @stacks.has(to)
  spec top = old @height(from) - 1
  claim @stack(from) == old @stack(from)[..top]
  claim @stack(to) == old @stack(to) + [old @stack(from)[top]]
  claim every spot: Spot {
    spot == from or spot == to or @stack(spot) == old @stack(spot)
  }

  claim @has_same_parts(old self)

  drum = @stacks[from].pop() else panic("there's no drum to move")
  @stacks[to].push(drum)
}

// Whether every column stands on its base, with no drum left over.
pub fn Court.is_restored(self) -> Bool {
  claim result
    == ((every spot, stone in @bases { is_column(@stack(spot), stone) })
      and every spot: Spot { @bases.has(spot) or @height(spot) == 0 })

  @bases.all((spot, stone) => is_column(@stack(spot), stone))
    and @stacks.all((spot, stack) => stack.is_empty() or @bases.has(spot))
}

// A way is a list of moves that restores the temple. This finds out whether these moves are one.
pub fn does_restore(start: Court, way: [Move]) -> Bool {
  claim result == restores(start, way)

  var court = start
  for done, move in way {
    // What's left of the way has to do the rest.
    invariant restores(court, way[done..]) == restores(start, way)

    spec before = court
    court.play(move) catch _ { return false }
    proof goes_on(before, move, court, way[done + 1..])
  }

  court.is_restored()
}

// No move can spoil a court for good, since its rewinding is allowed and puts every drum back.
pub proof fn any_move_rewinds(before: Court, move: Move) {
  require before.allows(move)

  spec middle = before.after(move)
  spec end = middle.after(move.rewound())
  claim middle.allows(move.rewound())
  claim every spot: Spot { end.stack(spot) == before.stack(spot) }

  spec line = move.line
  prove every index in 0..line.length() {
    end.stack(line.at(index)) == before.stack(line.at(index))
  }

  prove every spot: Spot {
    if line.has(spot) {
      spot == line.at((spot.x - line.foot.x).abs() + (spot.y - line.foot.y).abs())
    }
  }
}

// A way that begins with a move restores the temple just if the rest of it does, after that move.
pub proof fn goes_on(before: Court, move: Move, after: Court, rest: [Move]) {
  require before.allows(move) and after.follows(before, move)
  claim restores(before, [move] + rest) == restores(after, rest)

  prove every other: Court {
    if other.follows(before, move) { restores(other, rest) == restores(after, rest) }
  } by {
    if other.follows(before, move) {
      same_stacks(before, before, move, after, other)
      alike_restore(after, other, rest)
    }
  }
}

// A way that restored the temple before a move still does, once that move has been rewound.
pub proof fn goes_back(before: Court, move: Move, after: Court, way: [Move]) {
  require before.allows(move) and after.follows(before, move) and restores(before, way)
  claim restores(after, [move.rewound()] + way)

  // Rewinding the move is itself a move, which leads back to the earlier court.
  prove before.follows(after, move.rewound())

  goes_on(after, move.rewound(), before, way)
}

// Ground that isn't on a move's line makes no difference to it.
pub proof fn goes_on_wherever_paved(before: Court, move: Move, after: Court, rest: [Move]) {
  require before.allows(move) and after.follows(before, move)
  claim if restores_wherever_paved(after, rest) { restores_wherever_paved(before, [move] + rest) }

  prove every other: Court {
    every next: Court {
      if other.has_drums_of(before) and next.follows(other, move) { next.has_drums_of(after) }
    }
  } by {
    if other.has_drums_of(before) and next.follows(other, move) {
      same_stacks(before, other, move, after, next)
    }
  }
}

// Where a move leaves the drums depends only on where they were.
pub proof fn same_stacks(before: Court, other_before: Court, move: Move, one: Court, other: Court) {
  require every spot: Spot { before.stack(spot) == other_before.stack(spot) }
  require one.follows(before, move) and other.follows(other_before, move)
  claim every spot: Spot { one.stack(spot) == other.stack(spot) }

  prove every spot: Spot {
    if move.line.has(spot) { one.stack(spot) == other.stack(spot) }
  } by {
    if move.line.has(spot) { has_only_its_own_tiles(move.line, spot) }
  }
}

proof fn alike_restore(one: Court, other: Court, way: [Move]) {
  require one.has_same_parts(other) and every spot: Spot { one.stack(spot) == other.stack(spot) }
  claim restores(one, way) == restores(other, way)

  if way.first() is some(move) {
    prove one.allows(move) == other.allows(move)
    prove every after: Court { after.follows(one, move) == after.follows(other, move) }
  }
}

// The rest of this file is the words that the claims use.

// The rules allow each of these moves in turn, and the temple is then restored.
pub spec fn restores(court: Court, way: [Move]) -> Bool {
  move = way.first() else return court.is_restored()
  court.allows(move) and every after: Court {
    if after.follows(court, move) { restores(after, way[1..]) }
  }
}

// The way restores these drums on any ground that has each of its lines paved.
pub spec fn restores_wherever_paved(court: Court, way: [Move]) -> Bool {
  every other: Court {
    if other.has_drums_of(court) and (every move in way { other.paves(move.line) }) {
      restores(other, way)
    }
  }
}

pub spec fn Court.has_drums_of(self, other: Court) -> Bool {
  identical(@bases, other.bases) and every spot: Spot { @stack(spot) == other.stack(spot) }
}

pub spec fn Court.allows(self, move: Move) -> Bool {
  line = move.line
  match move.motion {
    :fall => @stands_on(line)
    :rise => every index in 0..line.length() { @height(line.at(index)) == 1 }
  }
}

// This is the court that a move leaves behind.
pub spec fn Court.follows(self, before: Court, move: Move) -> Bool {
  line = move.line

  // The order is kept, with the drum that's nearest the foot at the bottom.
  keeps_order = match move.motion {
    :fall => @lies_along(line, before.stack(line.foot))
    :rise => @stands_on(line) and before.lies_along(line, @stack(line.foot))
  }

  // Nothing else changes, and no drum is created or lost.
  keeps_order and @rearranges(before, line)
}

pub spec fn Court.paves(self, line: Line) -> Bool {
  every index in 0..line.length() { @stacks.has(line.at(index)) }
}

// A stack is on the line's foot, and each of its other drums has a clear, paved tile to land on.
spec fn Court.stands_on(self, line: Line) -> Bool {
  @height(line.foot) == line.length() and every index in 1..line.length() {
    @stacks.has(line.at(index)) and @height(line.at(index)) == 0
  }
}

// Each of these drums is alone on its own tile of the line, in order from the foot.
spec fn Court.lies_along(self, line: Line, drums: [Drum]) -> Bool {
  drums.size == line.length()
    and every index in 0..line.length() { @stack(line.at(index)) == [drums[index]] }
}

spec fn Court.rearranges(self, before: Court, line: Line) -> Bool {
  @has_same_parts(before)
    and every spot: Spot { line.has(spot) or @stack(spot) == before.stack(spot) }
}

// The paving and the bases are the same, and there are just as many of every kind of drum.
pub spec fn Court.has_same_parts(self, other: Court) -> Bool {
  identical(@bases, other.bases)
    and (every spot: Spot { @stacks.has(spot) == other.stacks.has(spot) })
    and every drum: Drum { @count(drum) == other.count(drum) }
}

spec fn Court.count(self, drum: Drum) -> Int { @stacks.values().sum(stack => stack.count_of(drum)) }
