// A court in the making: a temple, and the moves and changes of ground that have ruined it so far.
import ./court { Court, Move, restores }
import ./design { Change, Design, Flaw }
import ./game { Game }
import ./grid { Spot }
import ./notation { Obstacle, Ruin }
import ./ways

pub const most_moves = 50

// Why the workshop won't do something, apart from the game's own refusals.
pub type Objection = flawed(Flaw) | already_toppled | drum_in_the_way | too_many_moves

pub type Step = move(Move) | ground(Spot, Obstacle?)

pub type Draft {
  // These have the ground as it is now.
  pub readonly design: Design,
  pub readonly temple: Ruin,
  pub readonly court: Court,
  // The same moves on a court that's paved all over, where no later rubble or water can block them.
  paved: Game,
  // The temple as it was at the first move, and all that's been done from that move on.
  pub readonly origin: Design,
  pub readonly steps: List<Step>,
}
  claim @design.is_sound()
  claim @paved.start.is_restored() and @paved.moves.size <= 50

pub fn Draft.new(design: Design) -> Draft {
  claim succeeds == design.is_sound()
  claim if succeeds {
    identical(result.design, design) and result.moves().is_empty()
  }

  if design.flaw() is some(flaw) { fail Objection.flawed(flaw) }
  temple = design.build()
  paved = Game(Design { ..design, obstacles: Map() }.build().court)
  Draft { design, temple, court: temple.court, paved, origin: design, steps: [] }
}

pub fn Draft.first() -> Draft {
  Draft(Design.first()) catch _ { panic("the first temple has a flaw") }
}

// It's none unless the workshop would have allowed all of this.
pub fn Draft.replay(origin: Design, steps: [Step]) -> Draft? {
  var draft = Draft(origin) catch _ { return none }
  for step in steps {
    draft.apply(step) catch _ { return none }
  }

  draft
}

pub fn Draft.moves(self) -> [Move] { @paved.moves }

// The one move that turns an earlier state of this draft into it, if there is one.
pub fn Draft.move_from(self, earlier: Draft) -> Move? { @paved.step_from(earlier.paved) }

pub fn Draft.apply(edit self, step: Step) {
  match step {
    :move(move) => @play(move)
    :ground(spot, obstacle) => @change(:ground(spot, obstacle))
  }
}

pub fn Draft.change(edit self, change: Change) {
  claim if fails { identical(self, old self) }
  claim if succeeds and change is not :ground(_, _) { old @moves().is_empty() }

  if @moves().is_empty() {
    self = Draft(@design.after(change))
    return
  }

  :ground(spot, obstacle) = change else fail Objection.already_toppled
  design = @design.after(change)
  if design.flaw() is some(flaw) { fail Objection.flawed(flaw) }
  if obstacle is not none and @court.height(spot) > 0 { fail Objection.drum_in_the_way }

  // Undo has no use for a step that did nothing.
  if obstacle == @design.obstacles.get(spot) { return }
  @temple = design.build()
  @court = on_ground(@paved.court, design.obstacles)
  @design = design
  @steps.push(:ground(spot, obstacle))
}

// The tiles keep their order, on which the search depends.
fn on_ground(paved: Court, obstacles: Map<Spot, Obstacle>) -> Court {
  var stacks = paved.stacks
  stacks.retain((spot, _) => not obstacles.has(spot))
  Court(stacks, paved.bases)
}

pub fn Draft.play(edit self, move: Move) {
  claim succeeds == (old @moves().size < 50 and (old @court).allows(move))
  claim if succeeds { @moves() == old @moves() + [move] } else { identical(self, old self) }
  claim identical(@design, old @design)

  if @moves().size >= most_moves { fail Objection.too_many_moves }
  @court.play(move)
  @paved.play(move)
  @steps.push(:move(move))
}

pub fn Draft.start_over(edit self) {
  self = Draft(copy @design) catch _ { panic("a draft's temple has a flaw") }
}

// The maker's moves, run backward, unless the ground now blocks them. They're the way that a hint
// would retrace, circles left out.
pub fn Draft.way_home(self) -> List<Move>? {
  claim if result is some(way) { restores(@court, way) and way.size <= @moves().size }

  way = ways.choose(@paved, [], [], none)
  if ways.does_restore(@court, way) { way } else { none }
}
