// A circle is a stretch of a way that ends with the drums just where it began.
import ./court { Court, Move }
import ./game { reached }

// The rest of this file is the words that the claims use.

// `kept` is what's left of `way[from..]` when some of its circles, or none, are left out.
pub spec fn skips_only_circles(start: Court, way: [Move], kept: [Move], from: Int) -> Bool {
  move = kept.first() else return is_circle(start, way, from, way.size)
  any at in from..way.size {
    is_circle(start, way, from, at)
      and way[at] == move
      and skips_only_circles(start, way, kept[1..], at + 1)
  }
}

spec fn is_circle(start: Court, way: [Move], from: Int, to: Int) -> Bool {
  0 <= from <= to <= way.size
    and reached(start, way[..from]) is some(before)
    and reached(start, way[..to]) is some(after)
    and after.has_drums_of(before)
}
