// The courts that were laid out by hand, in the order in which they're played.
import ./court { Move }
import ./notation { Ruin }
import ./rating { Par }

// `id` names a level in its address and in what's saved.
pub data Level {
  key id: Text,
  name: Text,
  advice: Text,
  ruin: Ruin,
  solution: List<Move>,
  // A made court has none until it has been searched for.
  par: Par?,
} where par is none or par?.moves == solution.size

pub fn find(id: Str) -> Level? { levels.first_where(found => found.id == id) }

pub fn after(id: Str) -> Level? {
  levels.get((try levels.find_where(found => found.id == id)) + 1)
}

fn level(number: Int, name: Str, advice: Str, solution: Str, tiles: Str) -> Level {
  way = notation.read_moves(solution) else panic("a level's solution is misspelled")
  Level {
    id: "{number}",
    name,
    advice,
    ruin: notation.read_ruin(tiles) else panic("a level's court is misspelled"),
    par: Par { moves: way.size, is_fewest: true },
    solution: way,
  }
}

pub const levels: List<Level> = [
  level(
    1,
    "Rewind",
    "Drag the carved top back along the line to the base, and the fall runs backward.",
    "c1<c4",
    """
      .   .   Ww1 .   .
      .   .   w2  .   .
      .   .   w3  .   .
      #   .   wc  .   .
      """,
  ),
  level(
    2,
    "Headstand",
    "This one is upside down. Drag it toward the base to topple it, then raise it from the other end.",
    "e1>b1 b1<e1",
    """
      .   W   .   .   wcw3w2w1
      .   .   .   .   .
      ~   ~   .   .   .
      ~   ~   .   .   #
      """,
  ),
  level(
    3,
    "Around the Corner",
    "A line that rose one way can fall another. The nearest drum is always the bottom one.",
    "b3<d3 b3>b1 b1<b3",
    """
      .   W   .   #
      .   .   .   .
      .   wc  w2  w1
      .   .   .   .
      """,
  ),
  level(
    4,
    "The Borrowed Drum",
    "A lone drum can't move by itself, but any two neighbors make a line.",
    "c1<c2 c1>b1 b1<d1",
    """
      .   W   w2  wc
      .   .   w1  .
      .   .   .   .
      #   .   .   ~
      """,
  ),
  level(
    5,
    "Inchworm",
    "Rise on one end, fall, and rise on the other: a pair of drums can walk.",
    "b2<a2 b2>c2 c2<b2 c2>c1 c1<c4",
    """
      .   .   W   .   .
      w2  w1  .   .   .
      .   .   w3  .   .
      .   .   wc  .   .
      #   .   .   .   .
      """,
  ),
  level(
    6,
    "Hand to Hand",
    "A stack needs a clear tile for every drum. Rubble and water leave less room.",
    "c4<c5 c4>c3 c3<d3 c3>c2 c2<b2 c2>c1 c1<c4",
    """
      .   .   W   .   .
      .   w1  .   .   .
      .   #   .   w2  .
      .   .   wc  ~   ~
      .   .   w3  ~   ~
      """,
  ),
  level(
    7,
    "Two Stones",
    "Each column belongs on the base of its own stone.",
    "d1<b1 b2<c2 b2>b1 b1<b3",
    """
      .   Wrc r2  Rr1 .
      .   w2  w1  .   .
      .   wc  .   .   .
      .   .   .   .   .
      """,
  ),
  level(
    8,
    "The Stowaway",
    "A stack can carry another column's drum, and drop it where it's needed.",
    "d2>d1 b1<d1 d2<e2 d2>d1 d1<d3",
    """
      .   Ww1 w2  R    .
      .   .   .   r2wc r1
      .   .   .   rc   .
      #   .   .   .    .
      """,
  ),
  level(
    9,
    "Crossroads",
    "Where two lines cross, the one that rises first takes the drum.",
    "b3<d3 b3>b1 e1<b1 b2<a2 b2>b1 b1<b4",
    """
      .   W   r3  r2  Rr1 .
      w1  .   .   .   .   .
      .   w3  w2  rc  .   .
      .   wc  .   .   .   .
      #   .   .   .   .   #
      """,
  ),
  level(
    10,
    "The Well",
    "Think backward: which line must be the last to rise?",
    "c1>d1 b3<b5 b3>b1 d1<b1 b2<a2 b2>b1 b1<b3",
    """
      .   W   r2r1 R   .
      w1  .   .    .   .
      .   wc  ~    .   .
      .   w2  .    .   .
      .   rc  .    .   .
      """,
  ),
  level(
    11,
    "Around the Pool",
    "Some drums have to go the long way round.",
    "e2>e1 e4<e2 e4>c4 b4<e4 b4>b1 e1<b1 b2<a2 b2>b1 b1<b4",
    """
      .   W   r3  r2  R    .
      w1  .   .   .   w3r1 .
      .   .   ~   ~   w2   .
      .   wc  .   .   rc   .
      .   .   .   .   .    .
      """,
  ),
  level(
    12,
    "The Giants",
    "Five drums to a column, and a tall stack throws its top a long way.",
    "e2<e4 e2>c2 b2<e2 b2>b5 b1<b4 b1>e1 e1<a1 b5<f5 b5>b1 b1<b5",
    """
      rc  Wr4 .   .   R   .
      .   r3  .   .   wc  .
      .   .   .   #   r1  .
      .   .   .   .   r2  .
      .   .   w4  w3  w2  w1
      """,
  ),
  level(
    13,
    "Three Sisters",
    "Two have left their tops on a neighbor's base. Who gets up first?",
    "a1<c1 d1<d2 d1>c1 c1<e1 e2>e1 e1<e3",
    """
      Ww1 w2  Rwc r2  Grc
      .   .   .   r1  g2g1
      .   .   .   .   gc
      .   .   .   .   .
      """,
  ),
  level(
    14,
    "The Narrow Gate",
    "Only one line at a time fits between the stones.",
    "c1>e1 a1<c1 c3<c5 c3>c1 e1<c1 c2<d2 c2>c1 c1<c3",
    """
      Ww1 w2  Rwcg2g1 .   G
      .   .   .       r1  .
      .   #   rc      #   .
      .   .   r2      .   .
      .   .   gc      .   .
      """,
  ),
  level(
    15,
    "The Headland",
    "One well-packed stack can serve two columns in a single fall.",
    "d4<e4 d4>c4 c1<c4 c1>f1 b1<e1 f1<f4 d2>d1 d1<d4",
    """
      .   Ww1 w2  R    .   G   .
      .   .   w3  r2r1 .   g2  .
      .   .   wc  r3   .   g3  .
      ~   .   .   rc   g1  gc  ~
      ~   ~   .   .    .   ~   ~
      """,
  ),
  level(
    16,
    "Procession",
    "A stack may be taller than any column.",
    "b1<b5 b1>f1 f1<d1 d3<f3 d3>d1 b1<d1 d2<c2 d2>d1 d1<d3",
    """
      .   Ww1 .   R   .   G   .
      .   w2  r1  .   .   .   .
      .   gc  #   rc  r2  wc  .
      .   g2  .   .   .   .   .
      #   g1  .   .   .   .   #
      """,
  ),
  level(
    17,
    "Twin Springs",
    "A finished column is in the way of anything that has to pass it.",
    "c4<d4 c4>c5 e5<a5 e5>e1 e1<e5 e1>a1 a1<a4 e1<b1 c2>c1 c1<c4",
    """
      W   .   R    .   G
      w2  .   r2r1 .   .
      w3  ~   r3   ~   .
      wc  .   rc   g3  .
      g1  g2  .    gc  w1
      """,
  ),
  level(
    18,
    "The Great Temple",
    "Twelve drums, and not one of them is where it belongs.",
    "e2<e3 e2>e1 d2<e2 d2>c2 d1<d4 d1>a1 a1<a4 e1<b1 c2<b2 c2>c1 c1<c4",
    """
      W   .   R   g2  G
      w2  r1  .   g3  r2
      w3  .   r3  gc  g1
      wc  .   rc  w1  .
      #   .   .   .   #
      """,
  ),
]
