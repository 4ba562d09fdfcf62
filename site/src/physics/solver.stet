// Moves bodies under gravity and the forces at their contacts.
//
// Each contact is a very stiff, damped spring. With perfectly rigid bricks, many sets of forces
// could hold up the same wall, and "the load on this brick" would have no one answer. The springs
// are solved implicitly, one at a time, which keeps them stable however stiff they are.
import ./body { Body }
import ./contact { Contact }
import ./vector { Vector }

pub const step_seconds = 1.0 / 120.0

// This is less than the real 981, so that the eye can follow a collapse.
pub const gravity = 560.0

const substeps = 12
const instant = step_seconds / F64(substeps)

// With only one pass over the contacts, a light brick that's loosely wedged can buzz for ever.
const passes = 2

// An offcut of under this many kilograms can still buzz, so its contacts get some more.
const offcut_mass = 1.3
const offcut_passes = 4

// The kilograms that it takes to squeeze a contact by a centimeter.
const stiffness = 1500.0

// A contact resists being squeezed as if it had gone on at that speed for this many seconds.
const damping = 0.005

// Drag stills a wall's trembling. It fades as a body speeds up, and is nothing at rest. A body that
// isn't anchored gets none, or it would be held back as it began to slide.
const drag = 14.0

// A body's movement, in flat fields because this is the page's inner loop. `ease` is the speed that
// a kilogram of force gives it in an instant.
data Mover {
  speed_x: F64,
  speed_y: F64,
  spin: F64,
  ease: F64,
  turn_ease: F64,
  gain_x: F64,
  gain_y: F64,
  moved_x: F64 = 0.0,
  moved_y: F64 = 0.0,
  turned: F64 = 0.0,
}

// A direction in which a contact acts, with the leverage that it has on each body.
data Axis { x: F64, y: F64, first_lever: F64, second_lever: F64 }

// The eases are the speeds that a kilogram gives the two sides of a contact, against each other.
data Spring {
  across: Axis,
  along: Axis,
  stiffness: F64,
  across_ease: F64,
  along_ease: F64,
  coupling: F64,
}

// Takes the contacts that the last step left, and leaves this step's in their place.
pub fn step(edit bodies: List<Body>, edit contacts: List<Contact>) {
  watch_step(edit bodies, edit contacts, _ => {})
}

// A step leaves only the forces of its last instant. This shows `watch` those of every instant.
pub fn watch_step(edit bodies: List<Body>, edit contacts: List<Contact>, watch: fn([Contact])) {
  anchored = find_anchored(bodies, contacts)
  var movers = List.filled_by(bodies.size, i => mover_for(bodies[i], anchored[i]))
  contacts = contact.find_all(bodies, contacts, step_seconds)
  springs = contacts.map(it => spring_for(it, bodies, movers))
  on_offcuts = contacts_of_offcuts(bodies, contacts)

  for _ in 0..substeps {
    accelerate(edit movers, springs, contacts)
    for _ in 0..passes {
      for i, spring in springs { correct(edit movers, spring, edit contacts[i]) }
    }

    for _ in 0..offcut_passes {
      for i in on_offcuts { correct(edit movers, springs[i], edit contacts[i]) }
    }

    drift(edit movers, springs, edit contacts)
    watch(contacts)
  }

  for i, mover in movers {
    edit motion = bodies[i].motion
    motion.position += Vector(mover.moved_x, mover.moved_y)
    motion.angle += mover.turned
    motion.velocity = Vector(mover.speed_x, mover.speed_y)
    motion.spin = mover.spin
  }
}

fn contacts_of_offcuts(bodies: [Body], contacts: [Contact]) -> List<Int> {
  var indexes = List<Int>()
  for i, it in contacts {
    lighter = max(bodies[it.first].inverse_mass, bodies[it.second].inverse_mass)
    if lighter * offcut_mass > 1.0 { indexes.push(i) }
  }

  indexes
}

// Whether each body is tied to a fixed one by a chain of contacts that bear without slipping.
fn find_anchored(bodies: [Body], contacts: [Contact]) -> List<Bool> {
  var anchored = bodies.map(it => it.is_fixed()), has_spread = true
  while has_spread {
    has_spread = false
    for it in contacts {
      if anchored[it.first] == anchored[it.second] or not it.force.has_friction_to_spare() {
        continue
      }

      anchored[it.first] = true
      anchored[it.second] = true
      has_spread = true
    }
  }

  anchored
}

fn mover_for(it: Body, is_anchored: Bool) -> Mover {
  kept = if is_anchored { 1.0 - drag * step_seconds / (1.0 + it.motion.speed() / 0.7) } else { 1.0 }
  ease = it.inverse_mass * gravity * instant
  Mover {
    speed_x: it.motion.velocity.x * kept,
    speed_y: it.motion.velocity.y * kept,
    spin: it.motion.spin * kept,
    ease,
    turn_ease: it.inverse_inertia * gravity * instant,
    gain_x: it.push * ease,
    gain_y: if it.is_fixed() { 0.0 } else { gravity * instant },
  }
}

fn spring_for(it: Contact, bodies: [Body], movers: [Mover]) -> Spring {
  first_arm = it.point - bodies[it.first].motion.position
  second_arm = it.point - bodies[it.second].motion.position
  across = Axis(it.normal, first_arm, second_arm)
  along = Axis(it.normal.quarter_turn(), first_arm, second_arm)
  first = movers[it.first]
  second = movers[it.second]
  Spring {
    stiffness: stiffness * min(bodies[it.first].firmness, bodies[it.second].firmness),
    across_ease: across.response(across, first, second),
    along_ease: along.response(along, first, second),
    coupling: along.response(across, first, second),
    across,
    along,
  }
}

fn Axis.new(direction: Vector, first_arm: Vector, second_arm: Vector) -> Axis {
  Axis {
    x: direction.x,
    y: direction.y,
    first_lever: first_arm.cross(direction),
    second_lever: second_arm.cross(direction),
  }
}

// The speed on this axis that comes of a kilogram of force on the axis `pushed`.
fn Axis.response(self, pushed: Axis, first: Mover, second: Mover) -> F64 {
  (first.ease + second.ease) * (@x * pushed.x + @y * pushed.y)
    + first.turn_ease * @first_lever * pushed.first_lever
    + second.turn_ease * @second_lever * pushed.second_lever
}

fn Axis.speed(self, first: Mover, second: Mover) -> F64 {
  (second.speed_x - first.speed_x) * @x
    + (second.speed_y - first.speed_y) * @y
    + second.spin * @second_lever
    - first.spin * @first_lever
}

// Applies equal and opposite forces to a contact's bodies.
fn shove(edit movers: [Mover], it: Contact, spring: Spring, pressure: F64, friction: F64) {
  x = spring.across.x * pressure + spring.along.x * friction
  y = spring.across.y * pressure + spring.along.y * friction

  edit first = movers[it.first]
  first.speed_x -= x * first.ease
  first.speed_y -= y * first.ease
  first.spin -= (spring.across.first_lever * pressure + spring.along.first_lever * friction)
    * first.turn_ease

  edit second = movers[it.second]
  second.speed_x += x * second.ease
  second.speed_y += y * second.ease
  second.spin += (spring.across.second_lever * pressure + spring.along.second_lever * friction)
    * second.turn_ease
}

// Applies gravity, and guesses that each contact has the same force as an instant ago.
fn accelerate(edit movers: [Mover], springs: [Spring], contacts: [Contact]) {
  for edit mover in movers {
    mover.speed_x += mover.gain_x
    mover.speed_y += mover.gain_y
  }

  for i, it in contacts {
    if it.force.pressure > 0.0 {
      shove(edit movers, it, springs[i], it.force.pressure, it.force.friction)
    }
  }
}

// Replaces that guess with the force that the spring will have at the end of this instant.
fn correct(edit movers: [Mover], spring: Spring, edit it: Contact) {
  old_pressure = it.force.pressure
  old_friction = it.force.friction
  resistance = spring.stiffness * (if it.gap < 0.0 { instant + damping } else { instant })

  parting = spring.across.speed(movers[it.first], movers[it.second])
  pressure = old_pressure
    - (spring.stiffness * it.gap + resistance * parting + old_pressure)
      / (1.0 + resistance * spring.across_ease)

  if pressure <= 0.0 and old_pressure == 0.0 { return }

  sliding = spring.along.speed(movers[it.first], movers[it.second])
    + spring.coupling * (max(pressure, 0.0) - old_pressure)
  friction = old_friction
    - (spring.stiffness * it.shear + resistance * sliding + old_friction)
      / (1.0 + resistance * spring.along_ease)

  it.force.supply(pressure, friction)
  shove(edit movers, it, spring, it.force.pressure - old_pressure, it.force.friction - old_friction)

  // A joint that slips keeps only as much stretch as its friction can hold.
  if it.force.friction != friction {
    most = it.force.friction.abs() / spring.stiffness
    it.shear = it.shear.clamp(-most, most)
  }
}

fn drift(edit movers: [Mover], springs: [Spring], edit contacts: [Contact]) {
  for edit mover in movers {
    mover.moved_x += mover.speed_x * instant
    mover.moved_y += mover.speed_y * instant
    mover.turned += mover.spin * instant
  }

  for i, spring in springs {
    edit it = contacts[i]
    it.gap += spring.across.speed(movers[it.first], movers[it.second]) * instant
    if it.force.pressure > 0.0 {
      it.shear += spring.along.speed(movers[it.first], movers[it.second]) * instant
    }
  }
}
