// Courts and moves, written as text.
//
// A court has a line for each row, from north to south, and a word for each tile. "." is bare
// paving, "#" is rubble and "~" is water. W, R or G is the base for that stone. A drum is w, r or
// g, and then 1 to 4 from the thickest to the thinnest, or c for a capital. So "Wr1wc" is the white
// base, on which the thickest red drum carries the white capital.
//
// A tile is named by its file and its row, as "a1" is in the northwest corner. "a1>c1" is a fall
// from a1 that reaches c1, and "a1<c1" is that line rising on a1.
import ./court { Court, Move }
import ./drums { Cut, Drum, Stone }
import ./grid { Spot, line_between }

pub type Obstacle = rubble | water

// A court as the player finds it.
pub type Ruin {
  pub readonly files: Int,
  pub readonly rows: Int,
  pub readonly obstacles: Map<Spot, Obstacle>,
  pub readonly court: Court,
}
  // So any move that's made in it can be written down.
  claim has_named_tiles(@court)

pub fn Ruin.new(
  files: Int,
  rows: Int,
  take obstacles: Map<Spot, Obstacle>,
  take court: Court,
) -> Ruin {
  proved require has_named_tiles(court)

  Ruin { files, rows, obstacles, court }
}

// The same ground, with its drums in other places.
pub fn Ruin.with_court(self, take court: Court) -> Ruin {
  proved require every spot: Spot { court.stacks.has(spot) == @court.stacks.has(spot) }

  Ruin { ..self, court }
}

pub fn Ruin.has(self, spot: Spot) -> Bool { 0 <= spot.x < @files and 0 <= spot.y < @rows }

// Every tile, from the back of the court to the front.
pub fn Ruin.spots(self) -> List<Spot> {
  List.filled_by(@files * @rows, i => Spot { x: i % @files, y: i / @files })
}

const file_letters = "abcdefgh"
const row_digits = "12345678"

pub fn read_ruin(text: Str) -> Ruin? {
  rows = text.lines().map(line => line.words().list())
  files = (try rows.first()).size
  if files > file_letters.size or rows.size > row_digits.size { return none }
  if rows.any(row => row.size != files) { return none }

  var obstacles = Map<Spot, Obstacle>(), bases = Map<Spot, Stone>()
  var stacks = Map<Spot, List<Drum>>()
  for y, row in rows {
    for x, word in row {
      spot = Spot { x, y }
      match word {
        "#" => obstacles[spot] = :rubble
        "~" => obstacles[spot] = :water
        "." => stacks[spot] = []
        else => {
          is_base = word[0] is 'A'..='Z'
          if is_base { bases[spot] = try read_stone(word[0]) }
          stacks[spot] = try read_stack(word.bytes[Int(is_base)..])
        }
      }
    }
  }

  Ruin { files, rows: rows.size, obstacles, court: Court(stacks, bases) }
}

fn read_stack(letters: [u8]) -> List<Drum>? {
  var stack = List<Drum>()
  for pair in letters.chunks(2) {
    stack.push(Drum { stone: try read_stone(pair[0]), cut: try read_cut(try pair.get(1)) })
  }

  stack
}

table read_stone(letter: u8) -> Stone? {
  'w' or 'W' => :white
  'r' or 'R' => :red
  'g' or 'G' => :green
  else       => none
}

table read_cut(letter: u8) -> Cut? {
  '1'  => :first
  '2'  => :second
  '3'  => :third
  '4'  => :fourth
  'c'  => :capital
  else => none
}

pub fn spot_name(spot: Spot) -> Text {
  claim if has_name(spot) { result.bytes == spelled_spot(spot) }

  "{Char(file_letters[spot.x])}{spot.y + 1}"
}

pub fn read_spot(name: Str) -> Spot? {
  claim every spot: Spot {
    if has_name(spot) and name.bytes == spelled_spot(spot) { result == spot }
  }

  [file, row] = name.bytes else return none
  Spot { x: try file_letters.find(file), y: try row_digits.find(row) }
}

pub fn write_move(move: Move) -> Text {
  claim if is_named(move) { result.bytes == spelled_move(move) }

  sign = if move.motion == :fall { ">" } else { "<" }
  "{spot_name(move.line.foot)}{sign}{spot_name(move.line.tip)}"
}

pub fn read_move(word: Str) -> Move? {
  claim every move: Move {
    if is_named(move) and word.bytes == spelled_move(move) { result == move }
  }

  is_fall = word.has('>')
  (foot, tip) = word.cut(if is_fall { '>' } else { '<' })
  line = try line_between(try read_spot(foot), try read_spot(try tip))
  Move { motion: if is_fall { :fall } else { :rise }, line }
}

pub fn write_moves(moves: [Move]) -> Text {
  claim if every move in moves { is_named(move) } { spells(result.bytes, moves) }

  moves.map(write_move).join(" ")
}

pub fn read_moves(text: Str) -> List<Move>? {
  claim every written: List<Move> {
    if spells(text.bytes, written) { result == written }
  }

  spec words = text.bytes.word_list()
  var moves = List<Move>()
  for word in text.words() {
    invariant moves.size <= words.size and _rest.remaining() == words[moves.size..]
    invariant every written: List<Move> {
      if spells(text.bytes, written) { moves == written[..moves.size] }
    }

    moves.push(try read_move(word))
  }

  moves
}

// What's saved is read back as it was, however many moves there are.
pub proof fn moves_read_back(moves: [Move]) {
  require every move in moves { is_named(move) }
  claim if write_moves(moves) returns text { read_moves(text) == moves }
}

// The rest of this file is the words that the claims use.

// The text has a word for each of these moves, in order, and no other word.
pub spec fn spells(text: [u8], moves: [Move]) -> Bool {
  words = text.word_list()
  words.size == moves.size
    and every i in 0..moves.size { is_named(moves[i]) and words[i] == spelled_move(moves[i]) }
}

spec fn spelled_move(move: Move) -> [u8] {
  require is_named(move)

  sign: u8 = if move.motion == :fall { '>' } else { '<' }
  spelled_spot(move.line.foot) + [sign] + spelled_spot(move.line.tip)
}

spec fn spelled_spot(spot: Spot) -> [u8] {
  require has_name(spot)

  [u8('a' + spot.x), u8('1' + spot.y)]
}

// Only the tiles from a1 to h8 have names.
pub spec fn has_name(spot: Spot) -> Bool { 0 <= spot.x < 8 and 0 <= spot.y < 8 }

pub spec fn is_named(move: Move) -> Bool { has_name(move.line.foot) and has_name(move.line.tip) }

pub spec fn has_named_tiles(court: Court) -> Bool {
  every spot: Spot {
    if court.stacks.has(spot) { has_name(spot) }
  }
}
