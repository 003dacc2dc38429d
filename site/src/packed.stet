// A court in a small form that's quick to search. It has its own copy of the rules, but it only
// proposes moves, which `Court.play` still has to accept.
import ./court { Court, Move }
import ./drums { Drum }
import ./grid { Direction, Line, Spot }

// Tiles are numbered along the rows of a wider grid, so that there's a border on every side.
const stride = 10
const tile_count = stride * stride
const max_height = 16

// Where each drum is, as its tile times `max_height`, plus the number of drums under it.
pub type Position = List<u16>

// A position that's one move away from another.
pub data Step { position: Position, move: Move }

// All that a search needs to know, apart from where the drums are.
pub type Layout { court: Court, drums: List<Drum>, is_paved: List<Bool> }

pub fn Layout.new(court: Court) -> Layout {
  drums = court.stacks.values().flat_map(stack => stack)
  var is_paved = List.filled(tile_count, false)
  for spot, _ in court.stacks { is_paved[tile_of(spot)] = true }
  Layout { court, drums, is_paved }
}

fn tile_of(spot: Spot) -> Int { (spot.y + 1) * stride + spot.x + 1 }

fn spot_of(tile: Int) -> Spot { Spot { x: tile % stride - 1, y: tile / stride - 1 } }

fn place(tile: Int, level: Int) -> u16 { u16(tile * max_height + level) }

// The position of the court that this layout was made from.
pub fn Layout.start(self) -> Position {
  var position = Position()
  for spot, stack in @court.stacks {
    for level in 0..stack.size { position.push(place(tile_of(spot), level)) }
  }

  position
}

// The position in which the temple is restored.
pub fn Layout.goal(self) -> Position {
  var position = Position.filled(@drums.size, 0)
  for base, stone in @court.bases {
    for index, drum in @drums {
      if drum.stone != stone { continue }
      level =
        @drums.count(other => other.stone == stone and other.cut.thickness > drum.cut.thickness)
      position[index] = place(tile_of(base), level)
    }
  }

  position
}

// Every move that can be made in a position.
pub fn Layout.steps(self, position: Position) -> List<Step> {
  var heights = List.filled(tile_count, u8(0))
  for at in position { heights[at / max_height] += 1 }

  var steps = List<Step>()
  for at in position {
    if at % max_height != 0 { continue }
    foot = Int(at / max_height)
    for direction in Direction.all {
      offset = direction.dy * stride + direction.dx
      if heights[foot] == 1 {
        add_rises(edit steps, position, heights, foot, offset)
      } else if @has_room(heights, foot, offset) {
        steps.push(fall(position, foot, offset, heights[foot]))
      }
    }
  }

  steps
}

fn Layout.has_room(self, heights: [u8], foot: Int, offset: Int) -> Bool {
  for level in 1..Int(heights[foot]) {
    tile = foot + level * offset
    if not @is_paved[tile] or heights[tile] > 0 { return false }
  }

  true
}

fn fall(position: Position, foot: Int, offset: Int, height: Int) -> Step {
  fallen = position.map(at => {
    if at / max_height == foot { place(foot + Int(at % max_height) * offset, 0) } else { at }
  })

  line = Line { foot: spot_of(foot), tip: spot_of(foot + (height - 1) * offset) }
  Step { position: fallen, move: Move { motion: :fall, line } }
}

// Each length of line is a move of its own.
fn add_rises(edit steps: List<Step>, position: Position, heights: [u8], foot: Int, offset: Int) {
  if heights[foot + offset] != 1 { return }
  var risen = position, level = 1
  while heights[foot + level * offset] == 1 {
    tip = foot + level * offset
    drum = position.find(place(tip, 0)) else panic("a tile has a height but no drum")
    risen[drum] = place(foot, level)
    line = Line { foot: spot_of(foot), tip: spot_of(tip) }
    steps.push(Step { position: risen, move: Move { motion: :rise, line } })
    level += 1
  }
}

pub fn Layout.unpack(self, position: Position) -> Court {
  claim every spot: Spot { result.stacks.has(spot) == @court.stacks.has(spot) }

  var stacks = @court.stacks
  for _, edit stack in stacks { stack.clear() }
  for index in List.filled_by(position.size, i => i).sorted_by(i => position[i]) {
    stacks[spot_of(position[index] / max_height)].push(@drums[index])
  }

  Court(stacks, @court.bases)
}
