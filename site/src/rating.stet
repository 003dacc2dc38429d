// How well a temple was restored.
import json { Json }

pub const most_stars = 3

// How many moves over par still earn a second star.
pub const leeway = 3

// Only a made court's par may not be the fewest moves. It's then the length of the way in its
// address: its maker's moves without their circles, or the search's if the ground blocked those.
pub data Par { moves: Size, is_fewest: Bool }

pub Par is Json

pub fn stars(moves: Int, par: Int) -> Int {
  claim (result == 3) == (moves <= par)
  claim (result == 2) == (par < moves <= par + 3)
  claim 1 <= result <= most_stars

  if moves <= par { 3 } else if moves - par <= leeway { 2 } else { 1 }
}

// Only the best score is kept, so bettering it must never cost the player a star.
pub proof fn fewer_moves_lose_no_star(fewer: Int, more: Int, par: Size) {
  require fewer <= more
  claim stars(fewer, par) >= stars(more, par)
}

expect [5, 6, 8, 9, 90].map(moves => stars(moves, 5)) == [3, 2, 2, 1, 1]
