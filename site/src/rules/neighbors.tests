import ./samples { pull_out, settled }

test "the arrows go along a course or to the next one, and skip a hole" {
  var wall = settled([(-31.0, 0), (-10.0, 0), (11.0, 0), (-24.0, 1), (-31.0, 2)])
  from = wall.bricks[0].motion.position
  expect next(wall.bricks, from, Vector(1.0, 0.0)) == 1
  expect next(wall.bricks, from, Vector(0.0, -1.0)) == 3
  expect next(wall.bricks, from, Vector(-1.0, 0.0)) is none
  _ = pull_out(edit wall, 1)
  expect next(wall.bricks, from, Vector(1.0, 0.0)) != 1
  expect nearest([], from) is none
}
