// A temple, its moves and a name, as letters that can go in a link. Links are shared, so this can't
// change.
//
// It's URL-safe base64 of these bytes:
// - the files, the rows and the height
// - for white, red and green, the column's file counting from 1, or else 0
// - the number of obstacles, and each one's tile, marked if it's water
// - the number of moves, and each one's foot, marked if it's a rise, and its tip. A number above
//   50 is written as 255 and then two bytes, high byte first.
// - the name, in UTF-8
import codec
import ./court { Move }
import ./design { Design }
import ./drums { Stone }
import ./grid { Spot, line_between }

// Tiles are numbered from 0 to 63, along the rows of the largest court. A mark is added to that.
const stride = 8
const mark = 64

const most_in_one_byte = 50
const long_count = 255

pub fn write(design: Design, moves: [Move], name: Str) -> Text {
  var bytes: List<u8> = [u8(design.files), u8(design.rows), u8(design.height)]
  for stone in Stone.all {
    bytes.push(u8(design.columns.get(stone).map(base => base.x + 1) else 0))
  }

  bytes.push(u8(design.obstacles.size))
  bytes.extend(design.obstacles.map((spot, kind) => tile_of(spot, kind == :water)).sorted())

  if moves.size <= most_in_one_byte {
    bytes.push(u8(moves.size))
  } else {
    bytes.push(long_count)
    bytes.put_be16(u16(moves.size))
  }

  for move in moves {
    bytes.extend([tile_of(move.line.foot, move.motion == :rise), tile_of(move.line.tip, false)])
  }

  bytes.extend(name)
  codec.base64_url(bytes)
}

// Anyone may have written the code, so the rules still have to judge the temple and the moves.
pub fn read(code: [u8]) -> (Design, List<Move>, Text)? {
  bytes = try codec.from_base64_exact(code, codec.base64_url_safe)
  [files, rows, height, white, red, green, obstacle_count, ..] = bytes else return none
  obstacles_end = 7 + Int(obstacle_count)
  (move_count, moves_start) = try read_count(bytes, obstacles_end)
  moves_end = moves_start + 2 * move_count
  if moves_end > bytes.size { return none }

  var design = Design { files, rows, height }, moves = List<Move>()
  for index, file in [white, red, green] {
    if file > stride { return none }
    if file > 0 {
      design.columns[Stone.all[index]] = Spot { x: file - 1, y: 0 }
    }
  }

  for tile in bytes[7..obstacles_end] {
    design.obstacles[spot_of(tile)] = if tile >= mark { :water } else { :rubble }
  }

  for ends in bytes[moves_start..moves_end].chunks(2) {
    line = try line_between(spot_of(ends[0]), spot_of(ends[1]))
    moves.push(Move { motion: if ends[0] >= mark { :rise } else { :fall }, line })
  }

  (design, moves, try bytes[moves_end..].utf8())
}

// Returns the number of moves, and where they start.
fn read_count(bytes: [u8], at: Int) -> (Int, Int)? {
  first = try bytes.get(at)
  if first == long_count { (Int(try bytes.be16(at + 1)), at + 3) } else { (Int(first), at + 1) }
}

fn tile_of(spot: Spot, is_marked: Bool) -> u8 {
  u8(spot.y * stride + spot.x + mark * Int(is_marked))
}

fn spot_of(tile: u8) -> Spot { Spot { x: tile % stride, y: tile % mark / stride } }
