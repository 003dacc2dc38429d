import codec
import ./design { Change, Design }
import ./draft { Draft }
import ./drums { Stone }
import ./grid { Spot }
import ./helpers { all_moves, ann_and_bo, design_of, draft_of, made_id, played, ruin_of, spot_of }
import ./notation { Obstacle, write_moves }

// Links and scores depend on these, so if one differs, mend the code. They were spelled by another
// program, from the words in draft_code.stet.
test "an address opens the court that it always has" {
  level = find("made-0037362ac206BQUDAwAAAAUCAEEAAQlJAQkKPGI-QW5uICYgQm8nczwvYj4g5p-xPyM")
    else panic("it didn't open")
  expect level.name == "<b>Ann & Bo's</b> 柱?#" and level.id == ann_and_bo()
  expect level.ruin == ruin_of(". . Ww1 . . / . wc w2 . . / . . . . . / . . . . . / . . . . .")

  other = find("made-00100818ae7bBAMCAAQBAhNJAQAI")
  expect other?.ruin == ruin_of("Gg1 . . Rr1rc / gc ~ . . / . . . #")
  expect other?.name == "Untitled court"
}

test "a name is kept just as it was typed, unless it's blank or too long" {
  draft = draft_of("c1>c3")
  name = each("  two  spaces ", "🏛".repeat(30), "100% +=&/\\\"")
  expect find(made_id(draft, name))?.name == name
  expect find(made_id(draft, each("", "  ", "\u{3000}")))?.name == "Untitled court"
  expect find(made_id(draft, "x".repeat(31))) is none
}

test "an address that's cut short, or has any one character changed, opens nothing" {
  id = ann_and_bo()
  others = List.filled_by(128, code => "{Char(u8(code))}") + ["é", "柱", ""]
  for at in 0..id.size {
    expect find(id[..at]) is none
    for other in others {
      changed = id[..at] + other + id[at + 1..]
      expect changed == id or find(changed) is none
    }
  }
}

fn forged(design: Design, moves: Str) -> Level? {
  written = notation.read_moves(moves) else panic("those aren't moves")
  find(prefix + seal.seal(draft_code.write(design, written, "")))
}

test "a hand-written address opens nothing that the workshop couldn't have made" {
  first = Design.first()
  expect forged(first, "c1>c3") is not none
  expect forged(first, each("", "c1>c4", "c1>c3 c1<c3", "c1>c3 c1<c3 c1>a1", "c1>c3 a1<a2")) is none
  for change in [
    Change.files(9), :height(6), :column(:white, none), :column(:red, spot_of("c1")),
    :column(:red, spot_of("f1")), :ground(spot_of("c1"), :water), :ground(spot_of("c2"), :water),
    :ground(spot_of("h8"), :water),
  ] {
    expect forged(first.after(change), "c1>c3") is none
  }
}

// Moves without a circle, which walk a column of two drums to and fro along the rows from a1.
fn long_walk(count: Int) -> Text {
  tiles = List.filled_by(64, i => notation.spot_name(Spot {
    x: if i / 8 % 2 == 0 { i % 8 } else { 7 - i % 8 },
    y: i / 8,
  }))

  List
    .filled_by(count, i => {
      (from, to) = (tiles[i / 2], tiles[i / 2 + 1])
      if i % 2 == 0 { "{from}>{to}" } else { "{to}<{from}" }
    })
    .join(" ")
}

test "an address holds a way home of more than fifty moves" {
  count = each(50, 51, 126)
  level = forged(design_of(8, 8, 2, "a1"), long_walk(count)) else panic("it didn't open")
  expect level.solution.size == count
  expect played(level.ruin.court, write_moves(level.solution)).is_restored()
}

// These too were spelled by another program. The second has its count in one byte.
test "a long way has one spelling, and an address that was refused for its length still is" {
  long = "made-00966a4f9283CAgCAQAAAP8AMwABQQABAkIBAgNDAgMERAMEBUUEBQZGBQYHRwYHD08HDw5ODw4NTQ4NDEwNDAtLDAsKSgsKCUkKCQhICQgQUAgQEVEQERJSERITUxITFFQTFBVVFBUWVhUWF1cWFx9fFx8eXh8eHQ"
  expect find(long)?.solution.size == 51

  refused = "made-00931924c9bcCAgCAQAAADMAAUEAAQJCAQIDQwIDBEQDBAVFBAUGRgUGB0cGBw9PBw8OTg8ODU0ODQxMDQwLSwwLCkoLCglJCgkISAkIEFAIEBFREBESUhESE1MSExRUExQVVRQVFlYVFhdXFhcfXxcfHl4fHh0"
  expect ends_in_id(refused) and find(refused) is none
}

test "whatever is written under a good seal, a court that opens can be restored" (
  edits: List<(u8, u8)>,
) {
  draft = draft_of("a1>a3 c1>c3 a2<a3 a2>b2", design: design_of(6, 6, 3, "a1 c1"))
  code = draft_code.write(draft.design, draft.moves(), "Zoë")
  var bytes = codec.from_base64(code) else panic("that isn't base64")
  for (at, byte) in edits {
    bytes[at % bytes.size] = byte
    level = find(prefix + seal.seal(codec.base64_url(bytes))) else continue
    expect played(level.ruin.court, write_moves(level.solution)).is_restored()
  }
}

type Place = Int where 0 <= it < 8

test "whatever the workshop makes, its address opens that ruin" (
  sizes: (Place, Place, Place),
  columns: List<(Stone, Place)>,
  ground: List<(Place, Place, Obstacle)>,
  picks: List<u8>,
) {
  var draft = Draft.first()
  var changes: List<Change> = [:files(8 - sizes.0), :rows(8 - sizes.1), :height(sizes.2)]
  for (stone, x) in columns { changes.push(:column(stone, Spot { x, y: 0 })) }
  for (x, y, obstacle) in ground { changes.push(:ground(Spot { x, y }, obstacle)) }
  for change in changes {
    draft.change(change) catch _ { continue }
  }

  for pick in picks[..min(picks.size, 50)] {
    moves = all_moves(draft.court)
    if not moves.is_empty() { draft.play(moves[pick % moves.size]) }
  }

  level = find(made_id(draft, "Mine"))
  expect (level is none) == draft.court.is_restored()
  if level is some(opened) {
    expect opened.ruin.court == draft.court and opened.ruin.obstacles == draft.design.obstacles
    expect (opened.ruin.files, opened.ruin.rows) == (draft.design.files, draft.design.rows)
  }
}

test "par is what the search found, or else at most the maker's moves without their circles" {
  level = find(made_id(draft_of("c1>c3 c1<c3 c1>a1 b1<a1 b1>b2 b2<b1 b2>c2"), ""))
    else panic("it didn't open")
  found = settled(level, notation.read_moves("c2<b2 c2>c3 c1<c3"))
  expect found.par == Par { moves: 3, is_fewest: true }

  unfound = settled(level, if each(true, false) { none } else { notation.read_moves("c2<b2") })
  expect unfound.par == Par { moves: 5, is_fewest: false }
}
