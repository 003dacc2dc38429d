// The temple that a maker builds, before any of it is toppled.
import ./court { Court }
import ./drums { Cut, Drum, Stone, is_column }
import ./grid { Spot }
import ./notation { Obstacle, Ruin }

pub const shortest_side = 3
pub const longest_side = 8
pub const least_height = 2
pub const greatest_height = 5

// These are the maker's choices, or a link's, so there may be a flaw in them.
pub data Design {
  files: Int,
  rows: Int,
  height: Int,
  columns: Map<Stone, Spot> = Map(),
  obstacles: Map<Spot, Obstacle> = Map(),
}

pub type Change =
  | files(Int)
  | rows(Int)
  | height(Int)
  | column(Stone, Spot?)
  | ground(Spot, Obstacle?)

pub type Flaw =
  | size
  | height
  | no_column
  | off_back_row
  | base_cut_off
  | base_covered
  | stray_obstacle

pub fn Design.first() -> Design {
  Design { files: 5, rows: 5, height: 3 }.after(:column(:white, Spot { x: 2, y: 0 }))
}

pub fn Design.has(self, spot: Spot) -> Bool { 0 <= spot.x < @files and 0 <= spot.y < @rows }

pub fn Design.after(self, change: Change) -> Design {
  var next = copy self
  match change {
    :files(count) => {
      next.files = count
      next.obstacles.retain((spot, _) => spot.x < count)
    }
    :rows(count) => {
      next.rows = count
      next.obstacles.retain((spot, _) => spot.y < count)
    }
    :height(count) => next.height = count
    :column(stone, some(spot)) => {
      next.columns[stone] = spot
      _ = next.obstacles.swap_remove(spot)
    }
    :column(stone, none) => _ = next.columns.swap_remove(stone)
    :ground(spot, some(obstacle)) => next.obstacles[spot] = obstacle
    :ground(spot, none) => _ = next.obstacles.swap_remove(spot)
  }

  next
}

// Returns why this temple can't be built, or none if it can.
pub fn Design.flaw(self) -> Flaw? {
  claim (result is none) == @is_sound()

  if min(@files, @rows) < shortest_side or max(@files, @rows) > longest_side { return :size }
  if @height < least_height or @height > greatest_height { return :height }
  if @columns.size == 0 { return :no_column }
  for stone, base in @columns {
    if base.y != 0 { return :off_back_row }
    if not @has(base) { return :base_cut_off }
    if @obstacles.has(base) or @columns.any((other, spot) => other != stone and spot == base) {
      return :base_covered
    }
  }

  if @obstacles.all((spot, _) => @has(spot)) { none } else { :stray_obstacle }
}

// The court, with every column standing.
pub fn Design.build(self) -> Ruin {
  proved require @is_sound()
  claim result.court.is_restored()
  claim every spot: Spot {
    result.court.stacks.has(spot) == (@has(spot) and not @obstacles.has(spot))
  }

  claim every stone, base in @columns {
    result.court.bases.get(base) == stone and result.court.height(base) == @height
  }

  claim every spot: Spot { result.court.bases.has(spot) == @has_base(spot) }

  var stacks = @paving(), bases = Map<Spot, Stone>()
  for stone, base in @columns {
    bases[base] = stone
    stacks[base] = column(stone, @height)
  }

  Ruin(@files, @rows, @obstacles, Court(stacks, bases))
}

// The search goes through the tiles in this order, so a made court's par depends on it.
fn Design.paving(self) -> Map<Spot, List<Drum>> {
  proved require @is_sound()
  claim every spot: Spot {
    result.has(spot) == (@has(spot) and not @obstacles.has(spot))
  }

  claim every _, stack in result { stack.is_empty() }

  var stacks = Map<Spot, List<Drum>>()
  for y in 0..@rows {
    for x in 0..@files {
      if not @obstacles.has(Spot { x, y }) { stacks[Spot { x, y }] = [] }
    }
  }

  stacks
}

fn column(stone: Stone, height: Int) -> List<Drum> {
  require least_height <= height <= greatest_height
  claim is_column(result, stone) and result.size == height

  Cut.all[..height - 1].map(cut => Drum { stone, cut }) + [Drum { stone, cut: :capital }]
}

// The workshop's rules for a temple, as the claims use them.
pub spec fn Design.is_sound(self) -> Bool {
  3 <= @files <= 8
    and 3 <= @rows <= 8
    and 2 <= @height <= 5
    and @columns.size >= 1
    and (every _, base in @columns {
      base.y == 0 and 0 <= base.x < @files and not @obstacles.has(base)
    })
    and (every stone, base in @columns {
      every other, spot in @columns { other == stone or spot != base }
    })
    and every spot, _ in @obstacles { 0 <= spot.x < @files and 0 <= spot.y < @rows }
}

pub spec fn Design.has_base(self, spot: Spot) -> Bool {
  any _, base in @columns { base == spot }
}
