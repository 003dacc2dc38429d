// What a maker can put on a tile.
import ./design { Change, Design }
import ./drums { Stone }
import ./grid { Spot }

pub table Brush | label: Str | stone: Stone? {
  white         | "White"    | :white
  red           | "Red"      | :red
  green         | "Green"    | :green
  rubble        | "Rubble"   | none
  water         | "Water"    | none
  paving        | "Paving"   | none
}

// A column that's put on its own base is taken away.
pub fn Brush.change(self, design: Design, spot: Spot) -> Change {
  if @stone is some(stone) {
    return :column(stone, if design.columns.get(stone) == spot { none } else { spot })
  }

  match self {
    :rubble => :ground(spot, :rubble)
    :water => :ground(spot, :water)
    else => :ground(spot, none)
  }
}
