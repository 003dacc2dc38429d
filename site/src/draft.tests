import random
import ./court { does_restore }
import ./draft_text
import ./helpers {
  all_moves, design_of, draft_of, move_of, ruin_of, spot_of, step_of, with_circles_cut,
}
import ./made
import ./notation { write_moves }
import ./solver { solve }

test "size, height and columns can be changed only before the first move, even if it stands again" {
  var draft = draft_of(each("c1>c3", "c1>c3 c1<c3"))
  change = each(Change.files(6), :rows(6), :height(4), :column(:red, spot_of("e1")))
  expect draft.change(change) fails Objection.already_toppled
  draft.start_over()
  draft.change(change)
  expect draft.design == Design.first().after(change)
  expect draft.change(:files(2)) fails Objection.flawed(:size)
}

test "the ground changes round the drums, but not under one or on a base" {
  var draft = draft_of("c1>c3 c3<c1 c2# a5# a5~ b5~ b5.")
  expect draft.temple.with_court(draft.court)
    == ruin_of(". . W . . / . . # . . / . . wcw2w1 . . / . . . . . / ~ . . . .")
  expect draft.apply(step_of("c3~")) fails Objection.drum_in_the_way
  expect draft.apply(step_of("c1#")) fails Objection.flawed(:base_covered)
  expect draft.apply(step_of("f1#")) fails Objection.flawed(:stray_obstacle)
}

test "a change that leaves the ground as it was is no step" {
  expect draft_of("c1>c3 a5~ {each("a5~", "b5.", "c1.", "c2.")}") == draft_of("c1>c3 a5~")
}

test "the 51st move is refused" {
  var draft = draft_of("c1>c3 c1<c3 ".repeat(25))
  expect draft.play(move_of("c1>c3")) fails Objection.too_many_moves
}

fn way_home_after(steps: Str) -> Text {
  write_moves(draft_of(steps).way_home() else return "blocked")
}

test way_home_after {
  "c1>c3 c1<c3"               => ""
  "c1>c3 c3<c1 c3>e3"         => "c3<e3 c3>c1 c1<c3"
  "c1>c3 c1<c3 c1>a1"         => "c1<a1"
  "c1>c3 c2<c3 c2>c3 c3<c1"   => "c3>c1 c1<c3"
  "c1>c3 c3<c1 c2#"           => "blocked"
  "c1>c3 c3<c1 c2# c2."       => "c3>c1 c1<c3"
  "c1>c3 c1<c3 c2~ c1>a1"     => "c1<a1"
  "c2# c1>a1 c1<a1 c2. c1>c3" => "c1<c3"
}

// In so small a court the moves keep coming back to where they've been, so their circles overlap.
// None of them simply takes back the last, since those circles would crowd out the others.
fn tangled_draft(seed: Int) -> Draft {
  var draft = draft_of("a3# b3# c3#", design: design_of(3, 3, 2, "a1")), dice = random.new(seed)
  for _ in 0..12 + dice.below(16) {
    moves = all_moves(draft.court).filter(move => draft.moves().last() != move.rewound())
    draft.play(dice.choice(moves) else panic("there's no move"))
  }

  draft
}

test "the way home is the shortest that any choice of circles leaves, whatever the ground" (
  seed: u16,
) {
  clear = tangled_draft(seed)
  backward = clear.moves().reversed().map(move => move.rewound())
  choices = with_circles_cut(clear.court, backward)
  for ground in ["a3.", "b1#", "c1~", "a2#", "b2~", "c2#", "b1# c2~", "a2# c1#"] {
    draft =
      Draft.replay(clear.origin, clear.steps + ground.words().list().map(step_of)) else continue
    open = choices.filter(way => does_restore(draft.court, way))
    expect draft.way_home()?.size == open.map(way => way.size).min()
    way = draft.way_home() else continue
    expect open.has(way)
    expect made.finished(draft, way, "")?.solution.size
      == if way.is_empty() { none } else { way.size }
  }
}

type Place = Int where 0 <= it < 4
type Deed = pick(u8) | lay(Place, Place, Obstacle?) | start_over

// A court that's written out from the drums and the ground, with nothing of a draft in it.
fn plain_court(drums: Court, ground: Map<Spot, Obstacle>) -> Court {
  spots = List.filled_by(16, i => Spot { x: i % 4, y: i / 4 }).filter(spot => not ground.has(spot))
  Court(Map.of(spots, spot => (spot, drums.stack(spot).map(drum => drum))), drums.bases)
}

test "a draft agrees with a plain court, is saved whole, and finishes as it looks" (
  deeds: List<Deed>,
) {
  set_time_limit(120s)
  var draft = draft_of("a1>a2 c1>c2 a2<a1 c2<c1", design: design_of(4, 4, 2, "a1 c1"))
  var court = copy draft.court, ground = Map<Spot, Obstacle>(), count = 4
  for deed in deeds {
    match deed {
      :pick(pick) => {
        moves = all_moves(court)
        if moves.is_empty() or count == 50 { continue }
        draft.play(moves[pick % moves.size])
        court.play(moves[pick % moves.size])
        count += 1
      }
      :lay(x, y, obstacle) => {
        spot = Spot { x, y }
        if obstacle is not none and (court.bases.has(spot) or court.height(spot) > 0) {
          expect draft.change(:ground(spot, obstacle)) fails
        } else {
          draft.change(:ground(spot, obstacle))
          if obstacle is some(kind) { ground[spot] = kind } else { _ = ground.swap_remove(spot) }
        }
      }
      :start_over => {
        draft.start_over()
        court = helpers.court_of("Ww1wc . Rr1rc .")
        count = 0
      }
    }

    court = plain_court(court, ground)
    expect draft.court == court and draft.court.stacks.keys() == court.stacks.keys()
    expect draft.temple.obstacles == ground and draft.moves().size == count
  }

  expect draft_text.read(draft_text.write(draft, "Mine")) == (draft, "Mine")

  found = solve(court)
  way = draft.way_home() else found else return
  level = made.finished(draft, way, "Mine") else return
  expect made.find(level.id) == level
    and level.ruin.court == court
    and level.ruin.obstacles == ground
  expect made.settled(level, found).par?.moves == found?.size
}
