// The drums, and what makes a stack of them a column.

// Each column is cut from its own stone, and so is its base.
pub type Stone = white | red | green

// A capital is a column's carved top.
pub table Cut | thickness: Int {
  first       | 4
  second      | 3
  third       | 2
  fourth      | 1
  capital     | 0
}

// Drum I is the thickest, and the carved top has to be above them all.
claim Cut.first.thickness
  > Cut.second.thickness
  > Cut.third.thickness
  > Cut.fourth.thickness
  > Cut.capital.thickness

pub data Drum { stone: Stone, cut: Cut }

// A stack is listed from the bottom up.
pub fn is_column(stack: [Drum], stone: Stone) -> Bool {
  claim result
    == (stack.size > 0
      and stack[stack.size - 1].cut == :capital
      and (every drum in stack { drum.stone == stone })
      and every upper in 0..stack.size {
        every lower in 0..upper { stack[lower].cut.thickness > stack[upper].cut.thickness }
      })

  top = stack.last() else return false
  top.cut == :capital
    and stack.all(drum => drum.stone == stone)
    and every i in 1..stack.size { stack[i - 1].cut.thickness > stack[i].cut.thickness }
}
