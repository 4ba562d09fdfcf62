// Where the weight goes while a brick is partly out.
import ./laying { lay_wall }
import ./samples { column, pull_partway, settled }

test "a brick that's partly out sheds its load onto its neighbors, and gets easier to pull" {
  // Two bricks reach over the middle one of three, and a last one lies across them.
  var wall = settled([(-31.0, 0), (-10.0, 0), (11.0, 0), (-26.0, 1), (6.0, 1), (-10.0, 2)])
  for percent in [25, 50, 75] {
    before = copy wall

    // A wiggle could wedge it against a neighbor, which would then carry some of its weight too.
    pull_partway(edit wall, 1, percent, wiggles: false)
    (left, middle, right) = (wall.load_on(0), wall.load_on(1), wall.load_on(2))
    expect middle.carried < before.load_on(1).carried - 0.4 and wall.grip_on(1) < before.grip_on(1)

    // The three on top weigh 12 kg, and none of that goes missing.
    expect (left.carried + middle.carried + right.carried).is_near(12.0, 0.02)
    expect left.carried.is_near(right.carried, 0.3)
  }

  // It's still in the wall, where it's gripped only by 0.7 of its own 4 kg.
  expect wall.bricks.all(it => it.place == :doorway)
  expect wall.load_on(1).carried == 0.0 and (wall.grip_on(1) - 2800).abs() <= 5
}

test "where the weight has no other path, a brick that's partly out goes on carrying it all" {
  var wall = column(3)
  pull_partway(edit wall, 1, each(25, 50, 90))
  expect [0, 1, 2].map(i => wall.load_on(i).carried.round_to(1)) == [8.0, 4.0, 0.0]
  expect (wall.grip_on(1) - 8400).abs() <= 5
}

test "a door's most laden brick sheds most of its load before it's out, and nothing falls" {
  var wall = lay_wall(each(1..=6))
  laden = wall.bricks.max_by(it => wall.load_on(it.index()).carried) else panic("it's empty")
  index = laden.index()
  weight = wall.bricks.sum(it => it.identity.solid.mass)
  var carried: List<F64> = [wall.load_on(index).carried]
  for percent in [25, 50, 75] {
    pull_partway(edit wall, index, percent)
    carried.push(wall.load_on(index).carried)
    on_kiln = wall.contacts.filter(it => it.second >= wall.bricks.size).sum(it => it.thrust().y)
    expect on_kiln.is_near(weight, 0.1) and wall.fallen_count() == 0
  }

  expect carried[0] > carried[1] > carried[2] > carried[3] and carried[3] < carried[0] / 2.0
}

fn pressed(first: Int, second: Int, normal: Vector, pressure: F64, friction: F64) -> Contact {
  var made = Contact { first, second, point: Vector {}, normal, gap: 0.0 }
  made.force.supply(pressure, friction)
  made
}

test "a squeeze from the side grips a brick, and only the friction that drags it down is carried" {
  contacts = [
    pressed(0, 1, Vector(1.0, 0.0), 10.0, 3.0),
    pressed(0, 2, Vector(0.0, 1.0), 99.0, 0.0),
    pressed(1, 2, Vector(1.0, 0.0), 10.0, 7.0),
  ]

  expect Load.on(1, contacts) == Load { carried: 3.0, squeeze: 20.0 }
}
