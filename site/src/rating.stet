// How well a temple was restored.

pub const most_stars = 3

// How many moves over par still earn a second star.
pub const leeway = 3

pub fn stars(moves: Int, par: Int) -> Int {
  if moves <= par { 3 } else if moves - par <= leeway { 2 } else { 1 }
}

expect [5, 6, 8, 9, 90].map(moves => stars(moves, 5)) == [3, 2, 2, 1, 1]
