import random
import ./court { Court, Move }
import ./design { Design }
import ./draft { Draft, Step }
import ./draft_text
import ./drums { Stone }
import ./grid { Spot, line_between }
import ./made
import ./notation

// Here the rows of a court are separated by slashes.
pub fn ruin_of(rows: Str) -> notation.Ruin {
  notation.read_ruin(rows.replace("/", "\n")) else panic("that isn't a court")
}

pub fn court_of(rows: Str) -> Court { ruin_of(rows).court }

pub fn move_of(word: Str) -> Move { notation.read_move(word) else panic("that isn't a move") }

pub fn step_of(word: Str) -> Step { draft_text.read_step(word) else panic("that isn't a step") }

pub fn spot_of(name: Str) -> Spot { notation.read_spot(name) else panic("that isn't a tile") }

pub fn played(court: Court, moves: Str) -> Court {
  var after = court
  for word in moves.words() { after.play(move_of(word)) }
  after
}

// Asks the rules about every line that starts at a drum.
pub fn all_moves(court: Court) -> List<Move> {
  var moves = List<Move>()
  for foot, stack in court.stacks {
    if stack.is_empty() { continue }
    for tip, _ in court.stacks {
      fall = Move { motion: :fall, line: line_between(foot, tip) else continue }
      moves.extend([fall, fall.rewound()].filter(move => court.refusal(move) is none))
    }
  }

  moves
}

// Up to this many moves at random, short of any that would restore the temple.
pub fn wander(start: Court, length: Int, seed: Int) -> List<Move> {
  var court = start, dice = random.new(seed), moves = List<Move>()
  for _ in 0..length {
    move = dice.choice(all_moves(court)) else panic("there's no move")
    if court.after(move).is_restored() { break }
    court.play(move)
    moves.push(move)
  }

  moves
}

// Every list of moves that's left when circles are cut out of these, one after another.
pub fn with_circles_cut(start: Court, moves: [Move]) -> List<List<Move>> {
  var lists: List<List<Move>> = [moves], known = Set.of(lists), done = 0
  while done < lists.size {
    list = copy lists[done]
    var courts: List<Court> = [start]
    for move in list { courts.push(courts[courts.size - 1].after(move)) }
    for to in 0..courts.size {
      for from in 0..to {
        if courts[from] != courts[to] or known.has(list[..from] + list[to..]) { continue }
        known.add(list[..from] + list[to..])
        lists.push(list[..from] + list[to..])
      }
    }

    done += 1
  }

  lists
}

// `bases` names the white column's tile, and then any red one's and green one's.
pub fn design_of(files: Int, rows: Int, height: Int, bases: Str) -> Design {
  var design = Design { files, rows, height }
  for index, name in bases.words().list() { design.columns[Stone.all[index]] = spot_of(name) }
  design
}

// Among the moves, "c3#" is rubble, "c3~" is water and "c3." is paving.
pub fn draft_of(steps: Str, design: Design = Design.first()) -> Draft {
  Draft.replay(design, steps.words().list().map(step_of)) else panic("that isn't a draft")
}

pub fn made_id(draft: Draft, name: Str) -> Text {
  made.id_of(draft.design, draft.way_home() else panic("its way home is blocked"), name)
}

// The id of a made court that c3<e3 c3>c1 c1<c3 restores.
pub fn untitled() -> Text { made_id(draft_of("c1>c3 c3<c1 c3>e3"), "") }

// The id of a made court whose maker took five moves, and whose par is 3.
pub fn ann_and_bo() -> Text {
  made_id(draft_of("c1>a1 b1<a1 b1>b2 b2<b1 b2>c2"), "<b>Ann & Bo's</b> 柱?#")
}

// These make a ruin that's too hard for the search. Its maker took 16 moves, and 14 will do.
pub const too_hard_moves =
  "g1>g5 g2<g3 g4<g5 d1>d5 g4>g5 d3<d5 g4<g5 d3>b3 d3<d1 d3>f3 b3<c3 b3>b4 g4>g3 g2>f2 b4<b3 f3<d3"

pub fn too_hard_draft(later_steps: Str = "") -> Draft {
  draft_of("{too_hard_moves} {later_steps}", design: design_of(7, 7, 5, "a1 d1 g1"))
}

pub fn too_hard(name: Str = "") -> Text { made_id(too_hard_draft(), name) }

// Finish once wrote this, with a way of 22 moves, for a draft to which it now gives one of 18.
pub const older_id =
  "made-00464780b8aaBwcFAQQHABYGJk4WXiYDIx4mUyNeJhMRUwMTFVESERkeFg4NWRFVExkhYRkhImIhIhpaIg"

pub const fourteen_moves =
  "f3>d3 b4>b3 g2<f2 g4<g3 b3<b4 b3>c3 d3<f3 d3>d1 d3<b3 g4>g5 d3>d5 d1<d5 g2>g3 g1<g5"

// A draft with rubble on c3, which its way home needs and which three stacks stand in front of.
pub fn hidden_rubble_draft() -> Draft {
  steps = "c1>c5 c4<c2 d1>d5 d4<d2 h1>h5 h5<h2 h5>e5 c3# d5<h5"
  draft_of(steps, design: design_of(8, 5, 5, "c1 d1 h1"))
}
