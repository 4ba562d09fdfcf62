import ./samples { column, pull_out, settled, wall_of }

test "the report follows a careful dismantling to its end" {
  var wall = column(2)
  expect report(wall, wall).starts_with("Press and hold")
  _ = pull_out(edit wall, 1)
  expect report(wall, wall) == "1 brick out, and none has fallen."
  expect report(wall, wall, shows_every_pot: true)
    .starts_with("Every pot is in view, with 1 of the 2")
  _ = pull_out(edit wall, 0)
  expect report(wall, wall).starts_with("The kiln is open, and not one brick fell.")
}

fn after_dropping(count: Size) -> Text {
  places = [(-40.0, 0)].list() + List.filled_by(count, i => (-10.0, i + 2))
  report(wall_of(places), settled(places))
}

test "the report tells a slip from a collapse" {
  expect after_dropping(1) == "1 brick fell into the pit."
  expect after_dropping(7) == "7 bricks fell into the pit."
  expect after_dropping(8).starts_with("The wall let go, and 8 bricks came down.")
}

test "once the pit has been cleared, the report doesn't send you there" {
  var wall = settled([(-40.0, 0), (0.0, 3)])
  expect pull_out(edit wall, 1) is not none
  expect report(wall, wall) == "1 brick out, and the pit is clear."
}
