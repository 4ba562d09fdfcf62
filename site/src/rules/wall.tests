import ../physics/vector { Vector }
import ./audit { expect_balance, expect_sound_dismantling, expect_to_stay }
import ./laying { lay_wall }
import ./samples { column, pull_out, settled, wall_of }

fn ticks_to_pull(take start: Wall, index: Int, wiggles: Bool) -> Int? {
  var wall = start
  pull_out(edit wall, index, wiggles: wiggles)
}

test "a brick in a column carries those above it, and is gripped on both of its beds" {
  wall = column(4)
  expect [0, 1, 2, 3].map(i => wall.load_on(i).carried.round_to(1)) == [12.0, 8.0, 4.0, 0.0]

  // The lowest has 12 kg on its top and 16 under it, and 0.7 of 28 is 19.6.
  expect [0, 1, 2, 3].map(i => (wall.grip_on(i) + 50) / 100) == [196, 140, 84, 28]
}

test "a steady pull is slower the more a brick carries, and can't shift a pinned one" {
  // Grips of 2.8 and 8.4 kg come to 41 and 75.8 ticks. Each brick presses a little harder as it
  // settles on what's left of its bed.
  expect ticks_to_pull(column(1), 0, false) == 42
  expect ticks_to_pull(column(2), 0, false) == 77
  expect ticks_to_pull(column(4), 0, false) is none
}

test "wiggling frees a pinned brick, and takes longer under more weight" {
  times = [2, 4, 7].map(height => ticks_to_pull(column(height), 0, true) else panic("it's stuck"))
  expect times[0] < times[1] < times[2]
}

test "a gap bridges itself, and its weight goes to the bricks on either side" {
  // Two bricks reach over the middle one of three, and a last one lies across them.
  var wall = settled([(-31.0, 0), (-10.0, 0), (11.0, 0), (-26.0, 1), (6.0, 1), (-10.0, 2)])
  expect pull_out(edit wall, 1, wiggles: false) is not none
  wall.settle(600)
  expect wall.bricks[5].motion.position.y.is_near(-25.0, 0.1)
  expect wall.load_on(0).carried.is_near(6.0, 0.05) and wall.load_on(2).carried.is_near(6.0, 0.05)
  expect wall.load_on(1) == Load {}
}

test "bricks are stacked in the order that they come out" {
  var wall = column(3)
  for index in [2, 0, 1] { expect pull_out(edit wall, index) is not none }
  expect wall.bricks.map(it => it.slot) == [1, 2, 0]
}

test "each brick of a standing wall is balanced by its contacts alone" {
  expect_balance(lay_wall(each(1..=6)))
}

test "a brick that topples lands in the pit, and can be picked out of it" {
  var wall = settled([(0.0, 0), (0.0, 1), (0.0, 2), (12.0, 3)])
  expect wall.bricks.map(it => it.place) == [:doorway, :doorway, :doorway, :pit]
  expect wall.bricks[3].outline().bounds().bottom.is_near(kiln.pit_depth, 0.05)
  expect pull_out(edit wall, 3, wiggles: false) is not none
  expect wall.bricks.map(it => it.has_fallen) == [false, false, false, true]
}

test "a brick that's thrown past the pit lands on the ground, and meets no unseen wall" {
  var thrown = Brick { ..wall_of([(50.0, 2)]).bricks[0], place: :pit }
  thrown.motion.velocity.x = 120.0
  var wall = Wall([thrown])
  wall.settle(600)
  bounds = wall.bricks[0].outline().bounds()
  expect bounds.left > kiln.pit_half_width and bounds.bottom.is_near(0.0, 0.05)
}

test "a door that's taken down in a random order comes to rest after each pull, in balance" {
  set_time_limit(4m)
  expect_sound_dismantling(each(1, 2, 3, 4, 6), :shuffled)
}

// Door 59 once threw a brick out of the picture, door 85 left one buzzing, and door 74 never
// rested.
test "so does one that's taken down from the bottom" {
  set_time_limit(4m)
  expect_sound_dismantling(each(59, 74, 85), :from_the_bottom)
}

// In each of these, a brick was once knocked deep into another, and flung out again.
test "a hard knock makes no energy" {
  set_time_limit(4m)
  expect_sound_dismantling(each(28, 132), :shuffled)
}

// In door 225, a knock drives a sliver halfway into the floor of the pit.
test "bricks obey the laws when many are left partly out, and others are caught as they fall" {
  set_time_limit(4m)
  expect_sound_dismantling(each(1, 2, 225), :hasty)
}

// The joint gives a little, so the tipping point is a quarter of a millimeter short of the edge.
test "time doesn't stop for a brick that's only beginning to tip" {
  expect settled([(0.0, 0), (9.9745, 1)]).bricks[1].place == :pit
}

test "on either side of the tipping point, a brick that has come to rest stays there" {
  expect_to_stay(settled([(0.0, 0), (9.97 + 0.0001 * F64(each(0..100)), 1)]))
}

test "a brick that's thrown hard along the ground is stopped inside the picture" {
  side = each(-1.0, 1.0)
  var thrown = Brick { ..wall_of([(100.0 * side - 10.0, 0)]).bricks[0], place: :pit }
  thrown.motion.velocity.x = 300.0 * side
  var wall = Wall([thrown])
  wall.settle(600)
  expect 110.0 < wall.bricks[0].motion.position.x.abs() < 150.0
}

test "a brick that's thrown higher than the yard's wall doesn't leave the picture" {
  var thrown = Brick { ..wall_of([(110.0, 7)]).bricks[0], place: :pit }
  thrown.motion.velocity.x = 250.0
  var wall = Wall([thrown])
  wall.settle(600)
  expect wall.bricks[0].outline().bounds().right < 150.0
}

// A drop from the top of the arch gives a speed of 370, and a knock can add to that.
test "however a brick is thrown, it ends up in the picture" {
  (side, height) = (each(-1.0, 1.0), each(0, 4, 8, 12))
  (speed, slant) = (each(100.0, 300.0, 600.0), each(-1.2, -0.6, 0.0, 0.6))
  var thrown = Brick { ..wall_of([(50.0 * side - 10.0, height)]).bricks[0], place: :pit }
  thrown.motion.velocity = Vector(side * slant.cos(), slant.sin()) * speed
  var wall = Wall([thrown])
  wall.settle(900)
  bounds = wall.bricks[0].outline().bounds()
  expect wall.is_at_rest() and -150.0 < bounds.left and bounds.right < 150.0
  expect -0.1 < bounds.bottom < kiln.pit_depth + 0.1
}
