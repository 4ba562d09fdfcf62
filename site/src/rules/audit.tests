// A wall that's checked against the laws of motion on every tick, and inspected when it's at rest.
import random
import ../physics/touch
import ../physics/vector { Vector }
import ./energy { energy_of }
import ./hand { Hand }
import ./in_view { is_in_view }
import ./kiln
import ./laying { lay_wall }
import ./load
import ./newton
import ./opening
import ./pots
import ./pull
import ./samples { wiggle_at }
import ./wall { Wall }

// Two corners that each begin a step half a millimeter deep, as a spilled brick's may, hold 3.75
// kilogram-centimeters. That would lift one brick by a centimeter.
const spare_energy = 4.0

// The budget is the least energy that the wall has ever had, plus the hand's work since then.
type Audit { wall: Wall, budget: F64 }

fn Audit.new(take start: Wall) -> Audit { Audit { budget: energy_of(start), wall: start } }

fn Audit.tick(edit self, hand: Hand?) {
  before = copy @wall
  @wall.tick(hand)
  model = newton.predict(before, @wall, hand)

  // The two add up the same forces in different orders, so only rounding may part them.
  for i, it in @wall.bricks {
    (actual, expected) = (it.motion, model.bricks[i].motion)
    expect (actual.velocity - expected.velocity).length() < 1e-7
    expect (actual.position - expected.position).length() < 1e-9
    expect actual.spin.is_near(expected.spin, 1e-7) and actual.angle.is_near(expected.angle, 1e-9)
  }

  // No brick leaves the picture, or goes through the floor of the pit.
  expect @wall.bricks.all(it => it.motion.position.x.abs() < 150.0)
  expect @wall.bricks.all(it => it.outline().bounds().top < kiln.pit_depth)

  energy_now = energy_of(@wall)
  @budget += model.hand_work
  expect energy_now - @budget < spare_energy
  @budget = min(@budget, energy_now)
}

fn Audit.pull(edit self, index: Int, ticks: Int) {
  var hand = Hand(@wall.bricks[index])
  for tick in 0..ticks {
    if @wall.bricks[index].place == :stack { break }
    hand.rock(wiggle_at(tick))
    @tick(hand)
    hand.tick()
  }
}

fn Audit.pull_out(edit self, index: Int) {
  @pull(index, 1800)
  expect @wall.bricks[index].place == :stack
}

fn Audit.settle(edit self, seconds: Int) {
  for _ in 0..60 * seconds {
    if @wall.is_at_rest() { break }
    @tick(none)
  }

  expect @wall.is_at_rest()
  expect_balance(@wall)
  expect_no_overlaps(@wall)
  expect_to_stay(@wall)
}

// A hasty hand first tugs at every brick, and then takes them all, and never waits for a fall.
pub type Order = shuffled | from_the_bottom | hasty

pub fn expect_sound_dismantling(door: Int, order: Order, seconds_to_rest: Int = 20) {
  laid = lay_wall(door)
  var indexes = laid.bricks.map(it => it.index())
  var rng = random.new(u64(door))
  if order != :from_the_bottom { rng.shuffle(edit indexes) }

  var audit = Audit(laid)
  if order == :hasty {
    for index in indexes { audit.pull(index, rng.below(60)) }
  }

  for index in indexes {
    audit.pull_out(index)
    if order != :hasty { audit.settle(seconds_to_rest) }
  }

  expect audit.wall.bricks.any(it => it.has_fallen)
  expect audit.wall.bricks.map(it => it.identity) == laid.bricks.map(it => it.identity)
}

pub fn expect_sound_door(door: Int) {
  laid = lay_wall(door)
  expect laid.is_at_rest() and laid.count_in(:doorway) == laid.bricks.size
  expect_balance(laid)
  expect_no_overlaps(laid)
  expect pots.load_kiln(door).all(pot => not is_in_view(pot, laid.bricks))
  expect laid.firing.count_inside() == 12
  expect laid.firing.pots.all(pot => opening.find(pot, laid.bricks) is none)
  feels = laid.bricks.map(it => pull.feel_of(laid.grip_on(it.index())))
  expect [pull.Feel.loose, :snug, :pinned].all(feel => feels.has(feel))
  expect_to_stay(laid)
}

// The page stops time for a wall at rest, which would hide one that was about to fall.
pub fn expect_to_stay(resting: Wall) {
  var later = copy resting
  for _ in 0..60 { later.tick(none) }
  later.settle(600)
  expect later.is_at_rest()
  for i, it in resting.bricks {
    expect (later.bricks[i].motion.position - it.motion.position).length() < 0.01
  }
}

// If anything else held a brick up, its contacts' forces wouldn't add up to its weight.
pub fn expect_balance(wall: Wall) {
  for index, it in wall.bricks {
    if it.place == :stack { continue }
    var total = Vector(0.0, it.identity.solid.mass), torque = 0.0
    for touching in wall.contacts {
      if touching.first != index and touching.second != index { continue }
      expect touching.force.pressure == 0.0 or touching.gap < 0.001
      thrust = load.thrust_on(index, touching)
      total += thrust
      torque += (touching.point - it.motion.position).cross(thrust)
    }

    expect total.length() < 0.05 and torque.abs() < 0.5
  }
}

fn expect_no_overlaps(wall: Wall) {
  bodies = wall.bricks.filter(it => it.place != :stack).map(it => it.body())
  for i, one in bodies {
    for other in bodies[..i].list() + kiln.masonry {
      expect one.layer != other.layer or touch.overlap(one.hull, other.hull) < 0.2
    }
  }
}
