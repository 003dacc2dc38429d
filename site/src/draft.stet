// A court in the making: a temple, and the moves that have ruined it so far.
import ./court { Move, restores }
import ./design { Change, Design, Flaw }
import ./game { Game }
import ./notation { Ruin }
import ./ways

pub const most_moves = 50

// Why the workshop won't do something, apart from the game's own refusals.
pub type Objection = flawed(Flaw) | already_toppled | too_many_moves

pub type Draft { pub readonly design: Design, pub readonly temple: Ruin, pub readonly game: Game }
  claim @design.is_sound()
  claim identical(@game.start, @temple.court) and @game.start.is_restored()
  claim @game.moves.size <= 50

pub fn Draft.new(design: Design) -> Draft {
  claim succeeds == design.is_sound()
  claim if succeeds {
    identical(result.design, design) and result.game.moves.is_empty()
  }

  if design.flaw() is some(flaw) { fail Objection.flawed(flaw) }
  temple = design.build()
  Draft { design, temple, game: Game(temple.court) }
}

pub fn Draft.first() -> Draft {
  Draft(Design.first()) catch _ { panic("the first temple has a flaw") }
}

// It's none unless the workshop would have allowed all of this.
pub fn Draft.replay(design: Design, moves: [Move]) -> Draft? {
  var draft = Draft(design) catch _ { return none }
  for move in moves {
    draft.play(move) catch _ { return none }
  }

  draft
}

pub fn Draft.change(edit self, change: Change) {
  claim if succeeds { old @game.moves.is_empty() } else { identical(self, old self) }

  if not @game.moves.is_empty() { fail Objection.already_toppled }
  self = Draft(@design.after(change))
}

pub fn Draft.play(edit self, move: Move) {
  claim succeeds == (old @game.moves.size < 50 and (old @game.court).allows(move))
  claim if succeeds { @game.moves == old @game.moves + [move] } else { identical(self, old self) }
  claim identical(@design, old @design)

  if @game.moves.size >= most_moves { fail Objection.too_many_moves }
  @game.play(move)
}

pub fn Draft.start_over(edit self) { @game = Game(@temple.court) }

// The maker's moves, run backward. They're the way that a hint would retrace, circles left out.
pub fn Draft.way_home(self) -> List<Move> {
  claim restores(@game.court, result) and result.size <= @game.moves.size

  ways.choose(@game, [], [], none)
}
