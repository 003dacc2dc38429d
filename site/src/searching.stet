// Runs the search a little at a time, between the page's frames.
import ./court { Court, Move }
import ./solver { Search, search_limit }

// The search spreads from this many positions in each frame.
const effort = 400

pub fn shortest_way(court: Court) -> List<Move>? {
  var search = Search(court, search_limit), outcome = search.advance(effort)
  while outcome == :searching {
    _ = await Window.next_frame()
    outcome = search.advance(effort)
  }

  if outcome is :found(way) { way } else { none }
}
