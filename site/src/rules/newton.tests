// A plain model of the laws of motion. It takes the forces at the contacts from the solver, and
// works out for itself what they do to each brick. Its constants are its own on purpose.
import ../physics/body { Body }
import ../physics/contact { Contact }
import ../physics/solver
import ../physics/touch
import ../physics/vector { Vector }
import ./brick { Brick }
import ./hand { Hand }
import ./kiln
import ./modeling { covers }
import ./wall { Wall }

pub const gravity = 560.0
const step_seconds = 1.0 / 120.0

// The hand's work is in kilogram-centimeters.
pub data Model { bricks: List<Brick>, contacts: List<Contact>, hand_work: F64 = 0.0 }

// What one tick should make of `before`. Only which bricks have come out or spilled is taken from
// `after`, so a brick that changed its speed as it spilled would disagree with this.
pub fn predict(before: Wall, after: Wall, hand: Hand?) -> Model {
  var model = Model { bricks: after.bricks, contacts: before.contacts }
  for i, it in before.bricks {
    edit motion = model.bricks[i].motion
    motion = it.motion
    if after.bricks[i].place == :stack {
      motion.velocity = Vector {}
      motion.spin = 0.0
    }
  }

  model.step(hand)
  model.step(hand)
  model
}

fn Model.step(edit self, hand: Hand?) {
  var pushes = List.filled(@bricks.size, 0.0)
  if hand is some(holding) {
    pushes[holding.brick] = holding.push_on(@bricks[holding.brick])
  }

  start = @bricks.map(it => Body { ..it.body(), push: pushes[it.index()] }) + kiln.masonry

  // The drag only ever slows a brick, and leaves alone one that's flying or sliding.
  anchored = @anchored()
  for edit it in @bricks {
    if not anchored.has(it.index()) { continue }
    kept = 1.0 - 14.0 * step_seconds / (1.0 + it.motion.speed() / 0.7)
    it.motion.velocity *= kept
    it.motion.spin *= kept
  }

  var bodies = copy start, contacts = @contacts
  solver.watch_step(edit bodies, edit contacts, now => @pass_instant(start, now, pushes))
  @contacts = contacts
}

// The bodies that can be reached from the kiln's masonry through joints that aren't slipping.
// The joints are the last step's, so a brick that has only now been stacked counts as masonry.
fn Model.anchored(self) -> Set<Int> {
  fast = @contacts.filter(it => it.force.friction.abs() < 0.7 * it.force.pressure)
  var waiting = List.filled_by(kiln.masonry.size, i => @bricks.size + i), reached = Set<Int>()
  waiting.append(@bricks.filter(it => it.place == :stack).map(it => it.index()))
  while waiting.pop() is some(index) {
    if reached.has(index) { continue }
    reached.add(index)
    for it in fast {
      if it.first == index { waiting.push(it.second) }
      if it.second == index { waiting.push(it.first) }
    }
  }

  reached
}

fn Model.pass_instant(edit self, start: [Body], contacts: [Contact], pushes: [F64]) {
  var forces = @bricks.map(it => Vector(pushes[it.index()], it.identity.solid.mass))
  var torques = List.filled(@bricks.size, 0.0)
  for it in contacts {
    if it.force.pressure == 0.0 { continue }
    expect_touching(start[it.first], start[it.second], it)
    thrust = it.normal * it.force.pressure + Vector(-it.normal.y, it.normal.x) * it.force.friction
    for (index, force) in [(it.first, -thrust), (it.second, thrust)] {
      if index >= @bricks.size { continue }
      forces[index] += force
      torques[index] += (it.point - start[index].motion.position).cross(force)
    }
  }

  seconds = step_seconds / 12.0
  for i in 0..@bricks.size {
    edit it = @bricks[i]
    if it.place == :stack { continue }
    it.motion.velocity += forces[i] * (gravity * seconds / it.identity.solid.mass)
    it.motion.spin += torques[i] * gravity * seconds / it.identity.solid.inertia
    it.motion.position += it.motion.velocity * seconds
    it.motion.angle += it.motion.spin * seconds
    @hand_work += pushes[i] * it.motion.velocity.x * seconds
  }
}

// A force acts only at a point that both bodies can reach within the step. Each is allowed 0.3 mm
// for speeding up.
fn expect_touching(one: Body, other: Body, it: Contact) {
  reach = 0.061 + (one.motion.speed() + other.motion.speed()) * step_seconds
  expect one.layer == other.layer and one.layer != Int(kiln.Place.stack)
  expect it.normal.length().is_near(1.0, 1e-9)
  if covers(one.hull, it.point, reach) and covers(other.hull, it.point, reach) { return }

  // Beside a sharp corner, a point that's pressed in through one side can stick out of the next.
  depth = touch.overlap(one.hull, other.hull)
  expect covers(one.hull, it.point, depth) and covers(other.hull, it.point, depth)
}
