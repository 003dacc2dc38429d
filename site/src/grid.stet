// Places and straight lines on the court's square tiles.

// A spot may be off the court, as the end of a refused fall is, but it's never far off.
pub type Coordinate = Int where -99 <= it <= 99

// x grows toward the east, and y toward the south.
pub data Spot { x: Coordinate, y: Coordinate }

pub table Direction | dx: Int | dy: Int {
  north             | 0       | -1
  east              | 1       | 0
  south             | 0       | 1
  west              | -1      | 0
}

pub fn Spot.step(self, direction: Direction, count: Int = 1) -> Spot {
  Spot { x: @x + direction.dx * count, y: @y + direction.dy * count }
}

// Two or more tiles of one row or one file. A stack falls from a line's foot, and rises on it.
pub data Line { foot: Spot, tip: Spot } where (foot.x == tip.x) != (foot.y == tip.y)

pub fn line_between(foot: Spot, tip: Spot) -> Line? {
  if (foot.x == tip.x) != (foot.y == tip.y) { Line { foot, tip } } else { none }
}

// How many tiles it has, counting both ends.
pub fn Line.length(self) -> Int {
  claim result >= 2 and any way: Direction {
    @tip.x == @foot.x + way.dx * (result - 1) and @tip.y == @foot.y + way.dy * (result - 1)
  }

  (@tip.x - @foot.x).abs() + (@tip.y - @foot.y).abs() + 1
}

// The way from the foot to the tip.
pub fn Line.direction(self) -> Direction {
  if @tip.x == @foot.x {
    if @tip.y < @foot.y { :north } else { :south }
  } else {
    if @tip.x < @foot.x { :west } else { :east }
  }
}

// The tile that's `index` steps from the foot.
pub fn Line.at(self, index: Int) -> Spot {
  require 0 <= index < @length()
  claim @has(result) and (result.x - @foot.x).abs() + (result.y - @foot.y).abs() == index
  claim if index == @length() - 1 { result == @tip }

  Spot { x: toward(@foot.x, @tip.x, index), y: toward(@foot.y, @tip.y, index) }
}

fn toward(from: Int, to: Int, steps: Int) -> Int {
  if to > from { from + steps } else if to < from { from - steps } else { from }
}

pub fn Line.has(self, spot: Spot) -> Bool {
  min(@foot.x, @tip.x) <= spot.x <= max(@foot.x, @tip.x)
    and min(@foot.y, @tip.y) <= spot.y <= max(@foot.y, @tip.y)
}

// A move is only free to change the tiles that its line has, so those must be no more than it uses.
pub proof fn has_only_its_own_tiles(line: Line, spot: Spot) {
  require line.has(spot)

  spec index = (spot.x - line.foot.x).abs() + (spot.y - line.foot.y).abs()
  claim index < line.length() and line.at(index) == spot
}
