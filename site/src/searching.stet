// Runs the search a little at a time, between the page's frames.
import ./court { Court, Move }
import ./solver { Search }

// The search holds no more positions than this. A made court's par depends on it, so it can't change.
const search_limit = 250_000

// It spreads from this many positions in each frame.
const effort = 400

pub fn shortest_way(court: Court) -> List<Move>? {
  var search = Search(court, search_limit), outcome = search.advance(effort)
  while outcome == :searching {
    _ = await Window.next_frame()
    outcome = search.advance(effort)
  }

  if outcome is :found(route) { route } else { none }
}
