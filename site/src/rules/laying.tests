import ../physics/touch { Hull }
import ./audit { expect_sound_door }
import ./load { Load }

test "a seed always gives the same wall, and another seed gives another" {
  expect lay_wall(7) == lay_wall(7)
  expect lay_wall(7).bricks != lay_wall(8).bricks
}

test "a new wall fills the doorway and stands still, with some bricks loose and some laden" {
  wall = lay_wall(each(1..=12))
  expect wall.is_at_rest()
  expect wall.bricks.all(it => it.motion.angle.abs() < 0.06)

  // The doorway is 104 by 70, under half a circle, which comes to 11,527.
  expect wall.bricks.sum(it => it.outline().area()) > 0.9 * 11_527.0
  hulls = wall.bricks.map(it => Hull(it.outline()))
  for i, hull in hulls {
    expect hulls[..i].all(other => touch.overlap(hull, other) < 0.08)
    expect kiln.masonry.all(other => touch.overlap(hull, other.hull) < 0.08)
  }

  carried = List.filled_by(wall.bricks.size * 3 / 4, i => Load.on(i, wall.contacts).carried)
  expect carried.any(it => it < 0.05) and carried.any(it => it > 40.0)
}

// slow/doors.sh tries them all.
test "every 101st door, up to the last, stands in balance and hides its pots" {
  set_time_limit(4m)
  expect_sound_door(101 * each(1..=99))
}

test "so do the doors in which a brick teeters longest" {
  expect_sound_door(each(1307, 5125, 7319))
}
