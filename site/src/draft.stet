// A court in the making: a temple, and the moves and changes of ground that have ruined it so far.
import ./circles { skips_only_circles }
import ./court { Court, Move, restores, run_backward, same_stacks }
import ./design { Change, Design, Flaw }
import ./game { Game, rewinding }
import ./grid { Spot, has_only_its_own_tiles }
import ./notation { Obstacle, Ruin }

pub const most_moves = 50

// Why the workshop won't do something, apart from the game's own refusals.
pub type Objection = flawed(Flaw) | already_toppled | drum_in_the_way | too_many_moves

pub type Step = move(Move) | ground(Spot, Obstacle?)

pub type Draft {
  // These have the ground as it is now.
  pub readonly design: Design,
  pub readonly temple: Ruin,
  pub readonly court: Court,
  // The same moves on a court that's paved all over, where no later rubble or water can block them.
  paved: Game,
  // The temple as it was at the first move, and all that's been done from that move on.
  pub readonly origin: Design,
  pub readonly steps: List<Step>,
}
  claim @design.is_sound()
  claim @paved.start.is_restored() and @paved.moves.size <= 50
  claim every spot: Spot { @paved.start.stacks.has(spot) == @design.has(spot) }
  claim every spot: Spot { @paved.start.bases.has(spot) == @design.has_base(spot) }
  // The drums are just where the moves have put them from the standing temple, whatever the ground.
  claim is_on_ground(@temple.court, @paved.start, @design.obstacles)
  claim is_on_ground(@court, @paved.court, @design.obstacles)
  claim identical(@temple.obstacles, @design.obstacles)

pub fn Draft.new(design: Design) -> Draft {
  claim succeeds == design.is_sound()
  claim if succeeds {
    identical(result.design, design) and result.moves().is_empty()
  }

  if design.flaw() is some(flaw) { fail Objection.flawed(flaw) }
  paved = Game(Design { ..design, obstacles: Map() }.build().court)
  temple = temple_of(design, paved.start)
  Draft { design, temple, court: temple.court, paved, origin: design, steps: [] }
}

pub fn Draft.first() -> Draft {
  Draft(Design.first()) catch _ { panic("the first temple has a flaw") }
}

// It's none unless the workshop would have allowed all of this.
pub fn Draft.replay(origin: Design, steps: [Step]) -> Draft? {
  var draft = Draft(origin) catch _ { return none }
  for step in steps {
    draft.apply(step) catch _ { return none }
  }

  draft
}

pub fn Draft.moves(self) -> [Move] { @paved.moves }

// The one move that turns an earlier state of this draft into it, if there is one.
pub fn Draft.move_from(self, earlier: Draft) -> Move? { @paved.step_from(earlier.paved) }

pub fn Draft.apply(edit self, step: Step) {
  match step {
    :move(move) => @play(move)
    :ground(spot, obstacle) => @change(:ground(spot, obstacle))
  }
}

pub fn Draft.change(edit self, change: Change) {
  claim if fails { identical(self, old self) }
  claim if succeeds and change is not :ground(_, _) { old @moves().is_empty() }

  // Changing the ground never moves a drum, and isn't a move.
  claim @moves() == old @moves()
  claim if change is :ground(_, _) {
    every spot: Spot { @court.stack(spot) == old @court.stack(spot) }
  }

  claim if change is :ground(_, _) {
    identical(@design, Design { ..old @design, obstacles: @design.obstacles })
  }

  // Rubble and water go on any tile that has no base and no drum, and paving goes anywhere.
  claim if change is :ground(spot, obstacle) {
    succeeds
      == (obstacle is none
        or (old @design.has(spot)
          and not old @court.bases.has(spot)
          and old @court.height(spot) == 0))
  }

  claim if succeeds and change is :ground(spot, obstacle) {
    every other: Spot {
      @design.obstacles.get(other)
        == if other == spot { obstacle } else { old @design.obstacles.get(other) }
    }
  }

  if change is :ground(spot, obstacle) { return @lay(spot, obstacle) }
  if not @moves().is_empty() { fail Objection.already_toppled }
  self = Draft(@design.after(change))
}

fn Draft.lay(edit self, spot: Spot, obstacle: Obstacle?) {
  design = @design.after(:ground(spot, obstacle))
  if design.flaw() is some(flaw) { fail Objection.flawed(flaw) }
  if obstacle is not none and @court.height(spot) > 0 { fail Objection.drum_in_the_way }

  // Undo has no use for a step that did nothing.
  if obstacle == @design.obstacles.get(spot) { return }
  @temple = temple_of(design, @paved.start)
  @court = on_ground(@paved.court, design.obstacles)
  @design = design
  if @moves().is_empty() { @origin = design } else { @steps.push(:ground(spot, obstacle)) }
}

fn temple_of(design: Design, standing: Court) -> Ruin {
  proved require notation.has_named_tiles(standing)

  Ruin(design.files, design.rows, design.obstacles, on_ground(standing, design.obstacles))
}

// The tiles keep their order, on which the search depends.
fn on_ground(paved: Court, obstacles: Map<Spot, Obstacle>) -> Court {
  var stacks = paved.stacks
  stacks.retain((spot, _) => not obstacles.has(spot))
  Court(stacks, paved.bases)
}

pub fn Draft.play(edit self, move: Move) {
  claim succeeds == (old @moves().size < 50 and (old @court).allows(move))
  claim if succeeds { @moves() == old @moves() + [move] } else { identical(self, old self) }
  claim if succeeds { @court.follows(old @court, move) }
  claim identical(@design, old @design)

  if @moves().size >= most_moves { fail Objection.too_many_moves }
  @court.play(move)
  @paved.play(move)
  proof same_stacks(old @court, old @paved.court, move, @court, @paved.court)
  @steps.push(:move(move))
}

pub fn Draft.start_over(edit self) {
  claim @court.is_restored() and @moves().is_empty() and identical(@design, old @design)

  @paved = Game(copy @paved.start)
  @court = @temple.court
  @origin = @design
  @steps.clear()
}

// The rubble and water that the moves crossed, from the back of the court to the front.
pub fn Draft.blocked_tiles(self) -> List<Spot> {
  claim every spot: Spot {
    result.has(spot)
      == (@design.obstacles.has(spot) and any move in @moves() { move.line.has(spot) })
  }

  crossed = @design.obstacles.keys().filter(spot => @moves().any(move => move.line.has(spot)))
  crossed.sorted_by(spot => (spot.y, spot.x))
}

// The maker's moves, run backward, without whichever circles leave the shortest way on this ground.
pub fn Draft.way_home(self) -> List<Move>? {
  claim if result is some(way) { restores(@court, way) and way.size <= @moves().size }

  // Ground that blocks only circles doesn't stop it, and no choice of circles leaves fewer moves.
  claim every way: List<Move> {
    if skips_only_circles(@paved.court, rewinding(@moves()), way, 0)
        and (every move in way { @court.paves(move.line) }) {
      result is some(found) and found.size <= way.size
    }
  }

  // Paving every tile that the moves crossed always brings it back.
  claim if every move in @moves() { @court.paves(move.line) } { result is not none }
  claim if @blocked_tiles().is_empty() { result is not none }

  backward = run_backward(@moves())
  avoided = @design.obstacles.keys()
  prove backward == rewinding(@moves()) and restores(@paved.court, backward)
  prove every move: Move {
    if @court.paves(move.line) { circles.avoids(move, avoided) }
  } by {
    prove every spot in avoided { not move.line.has(spot) } by {
      if move.line.has(spot) { has_only_its_own_tiles(move.line, spot) }
    }
  }

  prove every move in backward {
    if circles.avoids(move, avoided) { @court.paves(move.line) }
  }

  circles.leave_out(@paved.court, backward, avoided: avoided)
}

// The court is the paved one without the obstacles' tiles, and no drum or base was on any of those.
spec fn is_on_ground(court: Court, paved: Court, obstacles: Map<Spot, Obstacle>) -> Bool {
  court.has_drums_of(paved) and every spot: Spot {
    court.stacks.has(spot) == (paved.stacks.has(spot) and not obstacles.has(spot))
  }
}
