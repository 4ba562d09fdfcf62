// The law of a dry joint. Every force that one brick puts on another is a Force, and only this file
// can write one.
import bytes { Bytes }

// The friction of one firebrick on another, as a share of the pressure between them.
pub const roughness = 0.7

// Forces are in kilograms of weight. Pressure acts across the joint, and friction along it.
pub type Force { pub readonly pressure: F64, pub readonly friction: F64 }
  // There's no mortar, so a joint never pulls.
  claim @pressure >= 0.0
  claim @friction.abs() <= 0.7 * @pressure
  // Bricks that aren't pressed together don't cling to each other.
  claim if @pressure == 0.0 { @friction == 0.0 }

// One that breaks the law can't be read.
pub Force is Bytes

pub fn Force.new() -> Force { Force { pressure: 0.0, friction: 0.0 } }

pub fn Force.has_friction_to_spare(self) -> Bool { @friction.abs() < roughness * @pressure }

// Gives as much of the force that's asked for as a dry joint can.
pub fn Force.supply(edit self, pressure: F64, friction: F64) {
  claim @pressure == if pressure > 0.0 { pressure } else { 0.0 }
  claim if friction.abs() <= 0.7 * @pressure { @friction == friction }
  claim if friction > 0.7 * @pressure { @friction == 0.7 * @pressure }
  claim if friction < -(0.7 * @pressure) { @friction == -(0.7 * @pressure) }

  @pressure = if pressure > 0.0 { pressure } else { 0.0 }
  limit = roughness * @pressure
  @friction = if friction.abs() <= limit {
    friction
  } else if friction > 0.0 {
    limit
  } else {
    -limit
  }
}

test "a joint pushes but doesn't pull, and slips at seven tenths of its pressure" {
  var force = Force()
  force.supply(10.0, -3.0)
  expect (force.pressure, force.friction) == (10.0, -3.0)
  force.supply(10.0, -30.0)
  expect (force.pressure, force.friction) == (10.0, -7.0)
  force.supply(-10.0, 3.0)
  expect (force.pressure, force.friction) == (0.0, 0.0)
}
