// Opens the eighteen courts, every numbered earthquake, and that of every day up to the end of
// 2030, and the made courts of 200 drafts. Each has to be the court that it has always been, since
// links to it are shared and scores are saved under its id.
import codec
import parallel
import random
import sha256 { sha256 }
import time
import /site/src/court { Move }
import /site/src/design { Change }
import /site/src/draft { Draft }
import /site/src/drums { Stone }
import /site/src/grid { Spot, line_between }
import /site/src/levels { Level }
import /site/src/made
import /site/src/quake
import /site/src/rating { Par }
import /site/src/solver { solve }

// What Finish wrote for the drafts below when the workshop was first published. These have to open
// whatever it writes for them now.
const first_made_ids: Str = embed "made_ids.txt"

// The fingerprints were taken when these ids were first published. If one differs, then mend the
// code, and not the fingerprint. A new way of shaking needs a new kind of id. If Finish is to write
// other ids for the drafts, first write down the ones that it writes now.
fn batches() -> List<Batch> {
  [
    Batch { ids: List.filled_by(18, i => "{i + 1}"), fingerprint: "fd6fd1ec50a0e374" },
    Batch { ids: numbers(1, 2500), fingerprint: "10c5c3dbe933c059" },
    Batch { ids: numbers(2501, 5000), fingerprint: "eebe9c96810474c4" },
    Batch { ids: numbers(5001, 7500), fingerprint: "5aa1238d8066ddbf" },
    Batch { ids: numbers(7501, 9999), fingerprint: "ec7872e8dbc9772b" },
    Batch { ids: days("2027-01-01", 1461), fingerprint: "76a42c05efa4b2e6" },
    Batch { ids: first_made_ids.lines().map(id => "{id}"), fingerprint: "e201ebd7dc72d480" },
    Batch {
      ids: List.filled_by(200, seed => random_draft_id(seed)),
      fingerprint: "170131373218d493",
    },
  ]
}

data Batch { ids: List<Text>, fingerprint: Text }

data Opened { description: Text, fault: Text? }

fn numbers(first: Int, last: Int) -> List<Text> {
  List.filled_by(last - first + 1, i => "quake-{first + i}")
}

fn days(first: Str, count: Int) -> List<Text> {
  List.filled_by(
    count,
    i => "{time.Date.parse(first)?.plus_days(i) else panic("that isn't a day")}",
  )
}

// A maker who tries things at random, and passes over whatever is refused.
fn random_draft_id(seed: Int) -> Text {
  var dice = random.new(seed), draft = Draft.first()
  while draft.court.is_restored() {
    var changes: List<Change> = [
      :files(3 + dice.below(6)),
      :rows(3 + dice.below(6)),
      :height(2 + dice.below(4)),
    ]
    for stone in Stone.all {
      changes.push(:column(stone, Spot { x: dice.below(8), y: 0 }))
      changes.push(
        :ground(
          Spot { x: dice.below(8), y: dice.below(8) },
          if dice.chance(0.5) { :water } else { :rubble },
        )
      )
    }

    draft.start_over()
    for change in changes {
      draft.change(change) catch _ { continue }
    }

    spots = draft.temple.spots()
    for _ in 0..20_000 {
      line =
        line_between(spots[dice.below(spots.size)], spots[dice.below(spots.size)]) else continue
      draft.play(Move { motion: if dice.chance(0.5) { :fall } else { :rise }, line }) catch _ {
        continue
      }
    }
  }

  made.id_of(draft.design, draft.way_home() else panic("its way home is blocked"), "Court {seed}")
}

fn with_par(level: Level) -> Level { made.settled(level, solve(level.ruin.court)) }

fn open(id: Str) -> Opened {
  found = levels.find(id) else quake.find(id) else made.find(id).map(level => with_par(level))
  level = found else return Opened { description: "", fault: "{id} opens no court" }
  par = level.par else return Opened { description: "", fault: "{id} has no par" }
  fault = fault_of(level, par)
  Opened { description: describe(level, par), fault: fault.map(it => "{id} {it}") }
}

// All that a link and a saved score depend on.
fn describe(level: Level, par: Par) -> Text {
  ruin = level.ruin
  var text = "{level.id} {par.moves} {ruin.files}x{ruin.rows}"
  if made.is_made(level.id) {
    text += " {level.name} {if par.is_fewest { "fewest" } else { "at_most" }}"
  }

  for spot in ruin.spots() {
    text += " /{ruin.obstacles.get(spot)?.name else ""}/{ruin.court.bases.get(spot)?.name else ""}"
    for drum in ruin.court.stack(spot) { text += "/{drum.stone.name}-{drum.cut.name}" }
  }

  text
}

fn fault_of(level: Level, par: Par) -> Text? {
  var court = copy level.ruin.court
  for move in level.solution {
    court.play(move) catch _ { return "refuses its own solution" }
  }

  if not court.is_restored() { return "isn't restored by its solution" }
  is_quake = levels.find(level.id) is none and not made.is_made(level.id)
  if is_quake and par.moves < 7 { return "is too easy" }
  if not par.is_fewest { return none }
  way = solve(level.ruin.court, limit: 250_000) else return "has no hint"
  if way.size != par.moves { return "has a par that isn't the fewest moves" }
  none
}

fn main() -> u8 {
  var faults = List<Text>()
  for batch in batches() {
    opened = parallel.map(batch.ids, id => open(id))
    faults.extend(opened.filter_map(one => one.fault))
    fingerprint = codec.hex(sha256(opened.map(one => one.description).join("\n"))[..8])
    if fingerprint != batch.fingerprint {
      last = batch.ids[batch.ids.size - 1]
      faults.push("a court from {batch.ids[0]} to {last} has changed: {fingerprint}")
    }
  }

  for fault in faults { Console.print(fault) }
  u8(Int(not faults.is_empty()))
}
