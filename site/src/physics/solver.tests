// These compare the solver with answers from school statics.
import ./body { Motion, Solid }
import ./polygon { Polygon }

const floor = Polygon.rectangle(-200.0, 0.0, 200.0, 50.0)

// `tremble` is the highest speed in the last second.
data Outcome { moved: List<Vector>, tremble: F64, contacts: List<Contact> }

// A block of 20 by 8, which weighs 4 kg.
fn block(left: F64, course: Int) -> Polygon {
  Polygon.rectangle(left, -8.0 * F64(course + 1), left + 20.0, -8.0 * F64(course))
}

fn run(loose: [Polygon], fixed: [Polygon], seconds: Int, density: F64 = 0.025) -> Outcome {
  solids = loose.map(it => Solid(it, density))
  var motions = loose.map(it => Motion { position: it.center() })
  var contacts = List<Contact>(), tremble = 0.0
  for steps_left in reverse 0..seconds * 120 {
    var bodies = List.filled_by(loose.size, i => Body(solids[i], motions[i]))
    bodies.append(fixed.map(it => Body.fixed(it)))
    step(edit bodies, edit contacts)
    motions = bodies.map(it => it.motion)
    if steps_left >= 120 { continue }
    for it in motions { tremble = max(tremble, it.speed()) }
  }

  Outcome {
    moved: List.filled_by(loose.size, i => motions[i].position - loose[i].center()),
    tremble,
    contacts,
  }
}

fn Outcome.weight_on(self, index: Int) -> F64 {
  @contacts.filter(it => it.second == index).sum(it => it.thrust().y)
}

test "a tall column stands, and the floor bears all of its weight" {
  outcome = run(List.filled_by(16, i => block(0.0, i)), [floor], 3)
  expect outcome.weight_on(16).is_near(64.0, 0.01)
  expect outcome.moved.all(it => it.length() < 0.25)
}

test "a beam shares its weight between two posts by the law of the lever" {
  posts = [Polygon.rectangle(0.99, 0.0, 1.01, 9.0), Polygon.rectangle(12.99, 0.0, 13.01, 9.0)]
  outcome = run([block(0.0, 0)], posts, 2)
  expect outcome.weight_on(1).is_near(1.0, 0.01)
  expect outcome.weight_on(2).is_near(3.0, 0.01)
}

test "a block tips once its middle is past the edge" {
  expect run([block(0.0, 0), block(9.5, 1)], [floor], 3).moved[1].length() < 0.05
  expect run([block(0.0, 0), block(10.5, 1)], [floor], 3).moved[1].length() > 2.0
}

fn slid_down(slope: F64, seconds: Int) -> F64 {
  tilted = [block(0.0, 0), floor].map(it => it.placed(Vector {}, angle: slope.atan()))
  run(tilted[..1], tilted[1..], seconds).moved[0].length()
}

test "friction holds a block on a slope of under 0.7 without creeping, and on no steeper one" {
  expect slid_down(0.68, 30) < 0.02
  expect slid_down(0.76, 3) > 10.0
}

test "nothing but friction holds back a block on a slope that's only just too steep" {
  expect slid_down(0.701, 10) > 20.0
}

test "on any steeper slope, a block slides as far as gravity and friction say" {
  slope = each(0.701, 0.703, 0.71, 0.72, 0.76, 0.8)
  acceleration = gravity * (slope - 0.7) * slope.atan().cos()
  due = acceleration * 2.0 * 2.0 / 2.0

  // It gets a slight start as it beds down.
  expect slid_down(slope, 2).is_near(due, 0.15 + due * 0.01)
}

test "so does a wedge with any number of blocks riding on it" {
  (slope, riders) = (each(0.701, 0.71), each(1, 2))
  wedge = shape([(-20.0, -14.0), (20.0, -14.0), (20.0, 20.0 * slope), (-18.0, -18.0 * slope)])
  blocks = List.filled_by(riders, i => block(-5.0, i).placed(Vector(0.0, -14.0)))
  ramp = floor.placed(Vector {}, angle: slope.atan())
  due = gravity * (slope - 0.7) * slope.atan().cos() * 4.0 * 4.0 / 2.0
  for moved in run([wedge].list() + blocks, [ramp], 4).moved { expect moved.length() > 0.9 * due }
}

test "a block doesn't stick to a ceiling or a wall that it touches" {
  outcome = run([block(0.0, 0)], [block(0.0, 1), block(20.0, 0)], 1)

  // Each of the second's 1,440 instants is covered at the speed that it ends with.
  expect outcome.moved[0].y.is_near(gravity / 2.0 * 1441.0 / 1440.0, 1e-6)
}

test "a block that finds itself deep in the floor is eased out, and not thrown" {
  sunk = block(0.0, 0).placed(Vector(0.0, 2.5))
  var motion = Motion { position: sunk.center() }, contacts = List<Contact>()
  for _ in 0..120 {
    var bodies: List<Body> = [Body(Solid(sunk, 0.025), motion), Body.fixed(floor)]
    step(edit bodies, edit contacts)
    motion = bodies[0].motion
    expect motion.position.y > -4.1
  }

  expect motion.position.y.is_near(-4.0, 0.01)
}

fn shape(corners: [(F64, F64)]) -> Polygon {
  Polygon { corners: corners.map(it => Vector(it.0, it.1)) }
}

// This is brick 73 of door 427, and the three that caught it in the pit.
test "a sliver that's pinched by its tip comes to rest" {
  sliver = shape([
    (-39.0604, -19.1851), (-36.9396, -21.9551), (-25.2477, -13.0034), (-29.878, -14.3541),
    (-38.357, -18.6465),
  ])
  jaws = [
    shape([(-38.726, -4.0913), (-27.7123, -13.7267), (-22.1453, -7.3759), (-39.0651, 7.4555)]),
    shape([(-27.0439, -14.3773), (-16.6981, -27.8667), (-10.0758, -22.799), (-20.4071, -9.2984)]),
    shape([(-33.7131, -19.4912), (-23.3891, -32.9974), (-16.6985, -27.8658), (-27.0445, -14.3765)]),
  ]

  outcome = run([sliver], jaws, 5, density: 0.02)
  expect outcome.moved[0].length() < 0.01 and outcome.tremble < 0.001
}

// The wedge has a prop under it, and its tip is held down by two bricks whose joint is just short
// of the prop. The lightest has the least area that's ever laid.
test "a wedge that's caught near its tip either holds or drops, and is then still" {
  (length, butt) = (each(15.0, 22.0), each(4.0, 6.0, 8.4))
  (prop_x, leverage, angle) = (each(1.5, 2.5, 4.0), each(0.3, 0.7, 1.2), each(-0.6, 0.0, 0.6))
  prop_y = butt * prop_x / length
  wedge = shape([(0.0, 0.0), (length, 0.0), (length, butt)])
  jaws = [
    shape([(prop_x, prop_y), (prop_x + 4.0, prop_y + 12.0), (prop_x - 4.0, prop_y + 12.0)]),
    Polygon.rectangle(-10.0, -10.0, prop_x - leverage, 0.0),
    Polygon.rectangle(prop_x - leverage, -10.0, 30.0, 0.0),
  ]

  fixed = jaws.map(it => it.placed(Vector {}, angle: angle)) + [floor.placed(Vector(0.0, 50.0))]
  expect run([wedge.placed(Vector {}, angle: angle)], fixed, 8, density: 0.02).tremble < 0.001
}
