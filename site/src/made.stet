// The courts that players make. An id holds the whole court, so it opens anywhere. It doesn't hold
// the par, which could then be a lie.
import unicode
import ./circles
import ./court { Move, does_restore, restores, run_backward }
import ./design { Design }
import ./draft { Draft }
import ./draft_code
import ./game { Game, rewinding }
import ./levels { Level }
import ./rating { Par }
import ./seal

pub const longest_name = 30
pub const untitled = "Untitled court"

const prefix = "made-"

pub fn is_made(id: Str) -> Bool { id.starts_with(prefix) }

pub fn ends_in_id(address: Str) -> Bool {
  address.cut_text(prefix) is (_, some(rest)) and seal.unseal(rest) is not none
}

pub fn name_fits(name: Str) -> Bool { name.char_count() <= longest_name }

fn is_blank(name: Str) -> Bool { unicode.trim(name).is_empty() }

// A ruin is written as the moves that lead to it from the standing temple.
pub fn id_of(design: Design, way_home: [Move], name: Str) -> Text {
  moves = run_backward(way_home)
  prefix + seal.seal(draft_code.write(design, moves, if is_blank(name) { "" } else { name }))
}

pub fn find(id: Str) -> Level? {
  // Whoever wrote the id, its court can be restored within its par, and isn't restored already.
  claim if result is some(level) {
    restores(level.ruin.court, level.solution) and not level.ruin.court.is_restored()
  }

  claim if result is some(level) { level.id == id and level.par is none }
  claim if result is not none { id.starts_with("made-") and seal.is_sealed(id.bytes[5..]) }

  (design, moves, name) = try draft_code.read(try seal.unseal(try id.strip_prefix(prefix)))
  if design.flaw() is not none or not name_fits(name) { return none }
  temple = design.build()
  game = Game.replay(temple.court, moves)
  if game.moves != moves or game.court.is_restored() { return none }

  backward = run_backward(moves)
  prove restores(game.start, []) and backward == rewinding(game.moves) + []

  // With another spelling, one court would have its scores under several ids.
  solution = circles.without_circles(game.court, backward)
  if id_of(design, solution, name) != id { return none }
  Level {
    id,
    name: if is_blank(name) { untitled } else { name },
    advice: "Someone has pulled this temple down. Put it back up.",
    ruin: temple.with_court(game.court),
    solution,
    par: none,
  }
}

// The court that a draft's link opens. `way_home` has to restore the draft, without a circle.
pub fn finished(draft: Draft, way_home: [Move], name: Str) -> Level? {
  claim (result is none) == (draft.court.is_restored() or not name_fits(name))
  claim if result is some(level) {
    level.ruin.court == draft.court and level.ruin.obstacles == draft.temple.obstacles
  }

  if draft.court.is_restored() or not name_fits(name) { return none }
  level = find(id_of(draft.design, way_home, name)) else panic("a draft's link opens nothing")
  if level.ruin != draft.temple.with_court(draft.court) {
    panic("a draft's link opens another ruin")
  }

  level
}

// Gives a court its par. `found` is what the search found from its start, if anything.
pub fn settled(level: Level, found: List<Move>?) -> Level {
  claim identical(result, Level { ..level, solution: result.solution, par: result.par })
  claim if restores(level.ruin.court, level.solution) {
    restores(level.ruin.court, result.solution)
  }

  claim result.solution.size <= level.solution.size
  claim result.par is some(par) and par.is_fewest == (found == result.solution)

  var solution = level.solution
  if found is some(way) and way.size <= solution.size and does_restore(level.ruin.court, way) {
    solution = way
  }

  Level { ..level, par: Par { moves: solution.size, is_fewest: found == solution }, solution }
}
