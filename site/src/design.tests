import ./helpers { ruin_of, spot_of }

fn changed(changes: [Change]) -> Design {
  var design = Design.first()
  for change in changes { design = design.after(change) }
  design
}

fn built(changes: [Change]) -> Ruin? {
  design = changed(changes)
  if design.flaw() is none { design.build() } else { none }
}

expect built([]) == ruin_of(". . Ww1w2wc . . / . . . . . / . . . . . / . . . . . / . . . . .")
expect built([:files(3), :rows(3), :height(2)]) == ruin_of(". . Ww1wc / . . . / . . .")

test "columns come, move and go, and all have the one height" {
  expect built([
    :rows(3),
    :ground(spot_of("a1"), :water),
    :column(:green, spot_of("e1")),
    :column(:red, spot_of("d1")),
    :column(:red, spot_of("a1")),
    :column(:white, none),
    :height(5),
  ]) == ruin_of("Rr1r2r3r4rc . . . Gg1g2g3g4gc / . . . . . / . . . . .")
}

test "tiles go on the east and the south, and come back paved" {
  water = ["d3", "e3", "d4", "a2"].map(name => Change.ground(spot_of(name), :water))
  rest: List<Change> = [:ground(spot_of("a2"), none), :ground(spot_of("b2"), :rubble)]
  expect built(water + rest + [:files(4), :rows(3), :files(5), :rows(4)])
    == ruin_of(". . Ww1w2wc . . / . # . . . / . . . ~ . / . . . . .")
}

test "each flaw is told from the others" {
  expect changed([each(Change.files(2), :files(9), :rows(2), :rows(9))]).flaw() == :size
  expect changed([:height(each(1, 6))]).flaw() == :height
  expect changed([:column(:white, none)]).flaw() == :no_column
  expect changed([:column(:red, spot_of("a2"))]).flaw() == :off_back_row
  expect changed([:column(:red, spot_of("e1")), :files(4)]).flaw() == :base_cut_off
  expect changed([:column(:red, spot_of("c1"))]).flaw() == :base_covered
  expect changed([:ground(spot_of("c1"), :rubble)]).flaw() == :base_covered
  expect changed([:ground(spot_of("f1"), :rubble)]).flaw() == :stray_obstacle
}
