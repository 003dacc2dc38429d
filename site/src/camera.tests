test "the ground is found under the point where it's drawn" (x: i8, y: i8) {
  found = ground_at(project(Vector { x: F64(x), y: F64(y) }))
  expect (found.x - F64(x)).abs() < 0.001 and (found.y - F64(y)).abs() < 0.001
}

test "a drum is drawn after the one under it, and after those to its north and west" {
  here = nearness(Vector { x: 2.0, y: 2.0, z: 1.0 })
  expect here > nearness(Vector { x: 2.0, y: 2.0, z: 0.5 })
  expect here > nearness(Vector { x: 1.0, y: 2.0, z: 1.0 })
  expect here > nearness(Vector { x: 2.0, y: 1.0, z: 1.0 })
}
