// Opens the eighteen courts, every numbered earthquake, and that of every day up to the end of
// 2030. Each has to be the court that it has always been, since links to it are shared and scores
// are saved under its id.
import codec
import parallel
import sha256 { sha256 }
import time
import /site/src/levels { Level }
import /site/src/quake
import /site/src/solver { Search }

// The fingerprints were taken from the page as it was first published. If one differs, then mend
// the code, and not the fingerprint. A new way of shaking needs a new kind of id.
fn batches() -> List<Batch> {
  [
    Batch { ids: List.filled_by(18, i => "{i + 1}"), fingerprint: "fd6fd1ec50a0e374" },
    Batch { ids: numbers(1, 2500), fingerprint: "10c5c3dbe933c059" },
    Batch { ids: numbers(2501, 5000), fingerprint: "eebe9c96810474c4" },
    Batch { ids: numbers(5001, 7500), fingerprint: "5aa1238d8066ddbf" },
    Batch { ids: numbers(7501, 9999), fingerprint: "ec7872e8dbc9772b" },
    Batch { ids: days("2027-01-01", 1461), fingerprint: "76a42c05efa4b2e6" },
  ]
}

data Batch { ids: List<Text>, fingerprint: Text }

data Opened { description: Text, fault: Text? }

fn numbers(first: Int, last: Int) -> List<Text> {
  List.filled_by(last - first + 1, i => "quake-{first + i}")
}

fn days(first: Str, count: Int) -> List<Text> {
  List.filled_by(
    count,
    i => "{time.Date.parse(first)?.plus_days(i) else panic("that isn't a day")}",
  )
}

fn open(id: Str) -> Opened {
  found = levels.find(id) else quake.find(id)
  level = found else return Opened { description: "", fault: "{id} opens no court" }
  Opened { description: describe(level), fault: fault_of(level).map(fault => "{id} {fault}") }
}

// All that a link and a saved score depend on.
fn describe(level: Level) -> Text {
  ruin = level.ruin
  var text = "{level.id} {level.par()} {ruin.files}x{ruin.rows}"
  for spot in ruin.spots() {
    text += " /{ruin.obstacles.get(spot)?.name else ""}/{ruin.court.bases.get(spot)?.name else ""}"
    for drum in ruin.court.stack(spot) { text += "/{drum.stone.name}-{drum.cut.name}" }
  }

  text
}

fn fault_of(level: Level) -> Text? {
  var court = copy level.ruin.court, search = Search(level.ruin.court, 250_000)
  for move in level.solution {
    court.play(move) catch _ { return "refuses its own solution" }
  }

  if not court.is_restored() { return "isn't restored by its solution" }
  if levels.find(level.id) is none and level.par() < 7 { return "is too easy" }
  :found(route) = search.advance(250_000) else return "has no hint"
  if route.size != level.par() { return "has a par that isn't the fewest moves" }
  none
}

fn main() -> u8 {
  var faults = List<Text>()
  for batch in batches() {
    opened = parallel.map(batch.ids, id => open(id))
    faults.extend(opened.filter_map(one => one.fault))
    fingerprint = codec.hex(sha256(opened.map(one => one.description).join("\n"))[..8])
    if fingerprint != batch.fingerprint {
      last = batch.ids[batch.ids.size - 1]
      faults.push("a court from {batch.ids[0]} to {last} has changed: {fingerprint}")
    }
  }

  for fault in faults { Console.print(fault) }
  u8(Int(not faults.is_empty()))
}
