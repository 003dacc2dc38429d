// A draft and its name, as they're saved.
//
// The first word is a code, with the moves up to the first change of ground. Each later step has a
// word of its own: a move, or a tile and then "#" for rubble, "~" for water or "." for paving.
import ./draft { Draft, Step }
import ./draft_code
import ./notation { read_move, read_spot, spot_name, write_move }

pub fn write(draft: Draft, name: Str) -> Text {
  coded = draft.steps.find_where(step => step is :ground(_, _)) else draft.steps.size
  code = draft_code.write(draft.origin, draft.moves()[..coded], name)
  ([code] + draft.steps[coded..].map(write_step)).join(" ")
}

pub fn read(text: Str) -> (Draft, Text)? {
  words = text.words().list()
  (origin, moves, name) = try draft_code.read(try words.first())
  var steps = moves.map(move => Step.move(move))
  for word in words[1..] { steps.push(try read_step(word)) }
  (try Draft.replay(origin, steps), name)
}

fn write_step(step: Step) -> Text {
  match step {
    :move(move) => write_move(move)
    :ground(spot, some(:rubble)) => "{spot_name(spot)}#"
    :ground(spot, some(:water)) => "{spot_name(spot)}~"
    :ground(spot, none) => "{spot_name(spot)}."
  }
}

pub fn read_step(word: Str) -> Step? {
  if word.strip_suffix("#") is some(tile) { return :ground(try read_spot(tile), :rubble) }
  if word.strip_suffix("~") is some(tile) { return :ground(try read_spot(tile), :water) }
  if word.strip_suffix(".") is some(tile) { return :ground(try read_spot(tile), none) }
  :move(try read_move(word))
}
