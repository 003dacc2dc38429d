// Makes new courts, by shaking a finished temple. The same id always gives the same court, so a
// link to one can be shared. Changing how they're made changes the court behind every such link,
// and so does changing the order in which packed.stet lists moves. test/addresses.stet notices
// either.
import random { Rng }
import time
import ./court { Court }
import ./levels { Level }
import ./notation { Ruin }
import ./packed { Layout }
import ./rating { Par }
import ./solver { Flood }

pub const quake_count = 9999

const months: List<Text> = [
  "January", "February", "March", "April", "May", "June",
  "July", "August", "September", "October", "November", "December",
]

// The back row of each temple that can be shaken.
const temples: List<Text> = [
  ". Ww1w2wc . Rr1r2rc .",
  ". Ww1w2w3wc . Rr1r2r3rc .",
  ". Ww1w2w3wc . . Rr1r2r3rc .",
  "Ww1w2wc . Rr1r2rc . Gg1g2gc",
  ". Ww1w2wc . Rr1r2rc . Gg1g2gc .",
]

// The shaking goes on until there are this many ways in which the drums could have ended up.
const variety = 9000

// An id is "quake-" and a number, or else a date.
pub fn find(id: Str) -> Level? {
  if time.Date.parse(id) is some(date) { return of_day(date) }
  number = try (try id.strip_prefix("quake-")).to_int()
  if 1 <= number <= quake_count { numbered(number) } else { none }
}

pub fn numbered(number: Int) -> Level { shake("quake-{number}", "Earthquake {number}", number) }

pub fn of_day(date: time.Date) -> Level {
  name = "Earthquake of {months[date.month - 1]} {date.day}"
  shake("{date}", name, quake_count + date.year * 366 + date.day_of_year())
}

fn shake(id: Str, name: Str, seed: Int) -> Level {
  var dice = random.new(seed)
  temple = build(edit dice)
  layout = Layout(temple.court)
  var flood = Flood(layout.goal())
  farthest = dice.sample(flood.outer_ring(layout, variety), 150)
  chosen =
    farthest.max_by(position => disorder(layout.unpack(position))) else panic("nothing was shaken")
  solution = flood.way_back(chosen)
  Level {
    id,
    name,
    advice: "The ground has shaken. Run the earthquake backward.",
    ruin: temple.with_court(layout.unpack(chosen)),
    par: Par { moves: solution.size, is_fewest: true },
    solution,
  }
}

// The file in front of each base is left clear, so that every column has a way to fall.
fn build(edit dice: Rng) -> Ruin {
  back_row = temples[dice.below(temples.size)]
  var text = back_row
  for _ in 0..4 {
    row = back_row.words().list().map(behind => {
      if behind != "." or not dice.chance(0.16) {
        "."
      } else if dice.chance(0.5) {
        "#"
      } else {
        "~"
      }
    })

    text += "\n{row.join(" ")}"
  }

  notation.read_ruin(text) else panic("a temple is misspelled")
}

// A good ruin has its drums spread out, away from the bases, and next to drums of another stone.
fn disorder(court: Court) -> Int {
  var score = 0
  for spot, stack in court.stacks {
    drum = stack.first() else continue
    neighbors = stack + court.stack(spot.step(:east)) + court.stack(spot.step(:south))
    score += Int(not court.bases.has(spot)) + Int(neighbors.any(other => other.stone != drum.stone))
  }

  score
}
