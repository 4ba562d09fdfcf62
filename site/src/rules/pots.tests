import ./laying { lay_wall }
import ./samples { column, pull_out }

test "a new door hides all twelve pots, which are all different" {
  seed = each(1..=8)
  firing = load_kiln(seed)
  wall = lay_wall(seed)
  expect Set.of(firing.map(pot => pot.title())).size == 12
  expect firing.all(pot => pot.is_in_view([]) and not pot.is_in_view(wall.bricks))
}

test "a pot comes into view once a third of it is uncovered" {
  // This stands from 3 to 33, behind bricks that are each 10 high.
  vase = Pot { form: :vase, glaze: :plum, foot: Vector(10.0, -3.0) }
  var wall = column(4)
  _ = pull_out(edit wall, 3)
  expect not vase.is_in_view(wall.bricks)
  _ = pull_out(edit wall, 2)
  expect vase.is_in_view(wall.bricks)
}
