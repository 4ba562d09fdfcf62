import ./samples { settled }

test "each joint has one strand, which carries the weight above it through its center of pressure" {
  wall = settled([(0.0, 0), (6.0, 1)])
  [upper, lower] = strands(wall, :doorway) else panic("there should be two strands")
  expect upper.kilograms.is_near(4.0, 0.01) and lower.kilograms.is_near(8.0, 0.01)
  expect (upper.through - Vector(16.0, -10.0)).length() < 0.05
  expect (lower.through - Vector(13.0, 0.0)).length() < 0.05
  expect upper.from == lower.from and lower.to.y > 0.0
}

test "bricks that only stand side by side have no strand between them" {
  wall = settled([(0.0, 0), (20.02, 0)])
  expect strands(wall, :doorway).map(it => it.through.x.round()) == [10.0, 30.0]
}

test "a fallen brick's strand is in the pit, and not in the doorway" {
  wall = settled([(-40.0, 0), (0.0, 3)])
  expect strands(wall, :doorway).map(it => it.through.x.round()) == [-30.0]
  expect strands(wall, :pit).map(it => it.through.y.round()) == [30.0]
}
