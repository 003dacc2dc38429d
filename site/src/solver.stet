// Finds a shortest way to restore a court. Any move can be rewound, so the search spreads from the
// court and from the finished temple, and stops where the two meet.
import ./court { Court, Move, run_backward }
import ./packed { Layout, Position }

// A position, and the move that reached it from the visit whose index is `parent`.
data Visit { position: Position, parent: Int, move: Move? }

// The positions round an origin, in order of how many moves away they are. A ring is all those at
// one distance. The visits from `next` to `ring_end` are the part of a ring that's yet to spread.
pub type Flood {
  visits: List<Visit>,
  indexes: Map<Position, Int>,
  next: Int = 0,
  ring_end: Int = 1,
}

pub fn Flood.new(origin: Position) -> Flood {
  visits: List<Visit> = [Visit { position: origin, parent: 0, move: none }]
  Flood { visits, indexes: Map.of(visits, visit => (visit.position, 0)) }
}

pub fn Flood.size(self) -> Int { @visits.size }

fn Flood.waiting(self) -> Int { @visits.size - @next }

// Adds the positions that are one move from the next visit. Returns whether that ended a ring.
fn Flood.spread(edit self, layout: Layout) -> Bool {
  for step in take layout.steps(@visits[@next].position) {
    if @indexes.has(step.position) { continue }
    @indexes[step.position] = @visits.size
    @visits.push(Visit { position: step.position, parent: @next, move: step.move })
  }

  @next += 1
  if @next < @ring_end { return false }
  @ring_end = @visits.size
  true
}

// Spreads until there are `wanted` positions or no more to find, and returns the farthest ones.
pub fn Flood.outer_ring(edit self, layout: Layout, wanted: Int) -> List<Position> {
  var ring_start = 0
  while @size() < wanted and @waiting() > 0 {
    while not @spread(layout) {}
    if @waiting() > 0 { ring_start = @next }
  }

  @visits[ring_start..].map(visit => visit.position)
}

// The moves that lead from a position that's been reached back to the origin.
pub fn Flood.way_back(self, position: Position) -> List<Move> {
  var moves = List<Move>(), index = @indexes[position]
  while @visits[index].move is some(move) {
    moves.push(move.rewound())
    index = @visits[index].parent
  }

  moves
}

// The page's search holds no more positions than this. A made court's par depends on it, so it
// can't change.
pub const search_limit = 250_000

pub type Outcome = searching | found(List<Move>) | gave_up

pub type Search { layout: Layout, floods: List<Flood>, turn: Int = 0, limit: Int }

// The search gives up once it holds more than `limit` positions.
pub fn Search.new(court: Court, limit: Int) -> Search {
  layout = Layout(court)
  Search { layout, floods: [Flood(layout.start()), Flood(layout.goal())], limit }
}

// Spreads from at most `effort` positions, so that a page can search between its frames.
pub fn Search.advance(edit self, effort: Int) -> Outcome {
  if @layout.start() == @layout.goal() { return :found([]) }
  for _ in 0..effort {
    known = @floods[@turn].size()
    if @floods[@turn].waiting() == 0 or known + @floods[1 - @turn].size() > @limit {
      return :gave_up
    }

    has_ended_ring = @floods[@turn].spread(@layout)
    for visit in @floods[@turn].visits[known..] {
      if @floods[1 - @turn].indexes.has(visit.position) {
        return :found(@way_through(visit.position))
      }
    }

    // Turns only change between rings, which is what makes the first meeting a shortest way.
    if has_ended_ring {
      @turn = if @floods[0].waiting() <= @floods[1].waiting() { 0 } else { 1 }
    }
  }

  :searching
}

fn Search.way_through(self, meeting: Position) -> List<Move> {
  run_backward(@floods[0].way_back(meeting)) + @floods[1].way_back(meeting)
}

// Searches to the end without a pause, as a test can. The page has searching.stet instead.
pub fn solve(court: Court, limit: Int = search_limit) -> List<Move>? {
  var search = Search(court, limit), outcome = Outcome.searching
  while outcome == :searching { outcome = search.advance(limit + 1) }
  if outcome is :found(way) { way } else { none }
}
