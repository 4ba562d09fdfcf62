import ../physics/polygon { Polygon }
import ../physics/vector { Vector }
import ./firing { Firing }
import ./kiln { Place }
import ./laying { lay_wall }
import ./samples { down_to, pull_and_rest, pull_out, rewind, session_after }
import ./wall { Wall }

// This stands from 3 to 16 above the sill, and its handle reaches to 9.8.
const mug = Pot { form: :mug, glaze: :plum, foot: Vector(0.0, -3.0) }

fn brick_at(left: F64, place: Place, speed: F64) -> Brick {
  var it = Brick { ..Brick(1, Polygon.rectangle(left, -17.0, left + 20.0, -2.0)), place }
  it.motion.velocity.y = speed
  it
}

test "a pot in view breaks only if a brick in front of it is going down at over 70 cm a second" {
  for place in [Place.doorway, :pit] {
    expect is_struck(mug, [brick_at(-10.0, place, 71.0)])
    expect is_struck(mug, [brick_at(9.0, place, 71.0)])
    expect not is_struck(mug, [brick_at(10.5, place, 300.0)])
    expect not is_struck(mug, [brick_at(3.0, place, 70.0)])
    expect not is_struck(mug, [brick_at(3.0, place, -300.0)])
  }

  expect not is_struck(mug, [brick_at(-10.0, :stack, 300.0)])
}

test "the standing wall shields a pot, and the heap in the pit doesn't" {
  falling = brick_at(-10.0, :pit, 200.0)
  expect not is_struck(mug, [falling, brick_at(-10.0, :doorway, 0.0)])
  expect is_struck(mug, [falling, brick_at(-10.0, :pit, 0.0)])
}

test "a brick that's dropped from any height breaks the pot below, unless that has been taken" {
  height = F64(each(25, 60, 100))
  dropped = Brick(1, Polygon.rectangle(-5.0, -height - 8.0, 5.0, -height))
  var firing = Firing([mug, mug, Pot { ..mug, foot: Vector(30.0, -3.0) }])
  firing.take_pot(0, [])
  var wall = Wall([dropped], firing: firing)
  wall.settle(600)
  expect wall.firing.fates == [:out(0), :broken, :on_shelf]
}

test "at door 1 a slip breaks nothing, and the collapse spares the bottom shelf" {
  var session = session_after(1, [43, 45])
  expect session.past.shown().fallen_count() == 1
  expect session.past.shown().firing.count_inside() == 12
  for number in [41, 44, 42] {
    if session.past.shown().fallen_count() < 8 { pull_and_rest(edit session, [number]) }
  }

  // The last two pots are the Jun blue goblet and the Tenmoku vase.
  fallen = session.past.shown()
  expect fallen.firing.fates[10..].all(it => it == :broken) and fallen.way_out(11) is none
  expect fallen.firing.fates[..4].all(it => it == :on_shelf)
  rewind(edit session)
  expect session.past.shown().firing.count_inside() == 12
}

test "at door 8100, bricks fall past a goblet that shows little but its foot, and it stays whole" {
  session = session_after(8100, [14, 11, 19, 52, 17])
  firing = session.past.shown().firing
  goblet = firing.pots.first_where(it => it.title() == "Celadon goblet") else panic("it's missing")
  expect firing.count_broken() == 0
  expect session.past.frames.any(frame => is_struck(goblet, frame.wall.bricks.filter(is_falling)))
}

test "wiggling a door down from the top breaks nothing" {
  set_time_limit(2m)
  door = each(1, 2)
  wall = session_after(door, down_to(lay_wall(door).bricks.size, 1)).past.shown()
  expect wall.firing.count_inside() == 12
}

test "pots never push or hold a brick" {
  var loaded = lay_wall(1)
  var walls = [Wall(loaded.bricks, firing: loaded.firing), Wall(loaded.bricks)]
  for edit wall in walls {
    for number in [43, 45, 41, 44, 42] {
      wall.settle(600)
      _ = pull_out(edit wall, number - 1)
    }
  }

  expect walls[0].firing.count_broken() > 0
  expect walls[0].bricks == walls[1].bricks and walls[0].contacts == walls[1].contacts
}
