import ./helpers { move_of, ruin_of }

fn reason(rows: Str, word: Str) -> Text {
  (ruin, move) = (ruin_of(rows), move_of(word))
  ruin.court.refusal(move).map(refusal => explain(refusal, move, ruin, ruin.court)) else "allowed"
}

test reason {
  "w1w2wc . .", "a1>c1" => "allowed"
  "w1w2wc . .", "a1>b1" => "A stack falls whole, or not at all."
  "w1w2wc .", "a1>c1"   => "No room to fall: it would go over the edge."
  "w1w2wc ~ #", "a1>c1" => "No room to fall: there's water in the way."
  "w1w2wc . #", "a1>c1" => "No room to fall: there's rubble in the way."
  "w1w2wc r1", "a1>c1"  => "No room to fall: there's a drum in the way."
  "w1 r1rc wc", "a1<c1" => "A standing stack breaks that line."
  ". w2 wc", "a1<c1"    => "A line has to rise on one of its own drums."
  "w1 . wc", "a1<c1"    => "That line is broken. It needs a drum on every tile."
}
