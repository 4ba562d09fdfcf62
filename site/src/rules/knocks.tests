import ./samples { wall_of }

test "a dropped brick knocks on the floor of the pit, and a standing one is silent" {
  var wall = wall_of([(-40.0, 0), (0.0, 3)])
  var heard = List<Knock>()
  for _ in 0..120 {
    before = copy wall
    wall.tick(none)
    heard.append(between(before, wall))
  }

  expect heard.size == 1 and heard[0].hardness > 0.9
  expect (heard[0].point - Vector(10.0, 30.0)).length() < 1.0
}
