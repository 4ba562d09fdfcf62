import ./polygon { Polygon }
import ./touch { Hull }
import ./vector { Vector }

// Angles are in radians, and speeds are per second.
pub data Motion {
  position: Vector = Vector {},
  angle: F64 = 0.0,
  velocity: Vector = Vector {},
  spin: F64 = 0.0,
}

// The speed of the fastest point on a body that's no larger than a brick.
pub fn Motion.speed(self) -> F64 { @velocity.length() + @spin.abs() * 13.0 }

// The outline is centered on the center of mass, and the mass is in kilograms.
pub data Solid { outline: Polygon, mass: F64, inertia: F64 }

pub fn Solid.new(outline: Polygon, density: F64) -> Solid {
  centered = outline.placed(-outline.center())
  mass = centered.area() * density
  Solid { inertia: mass * centered.inertia(), outline: centered, mass }
}

// What the solver needs to know about one thing for one step.
pub data Body {
  hull: Hull,
  // Bodies in different layers pass in front of each other.
  layer: Int = 0,
  motion: Motion = Motion {},
  inverse_mass: F64 = 0.0,
  inverse_inertia: F64 = 0.0,
  // This scales the stiffness of the body's joints.
  firmness: F64 = 1.0,
  // A force from outside, to the right.
  push: F64 = 0.0,
}

pub fn Body.new(solid: Solid, motion: Motion) -> Body {
  Body {
    hull: Hull(solid.outline.placed(motion.position, angle: motion.angle)),
    motion,
    inverse_mass: 1.0 / solid.mass,
    inverse_inertia: 1.0 / solid.inertia,
  }
}

pub fn Body.fixed(outline: Polygon, layer: Int = 0) -> Body { Body { hull: Hull(outline), layer } }

pub fn Body.is_fixed(self) -> Bool { @inverse_mass == 0.0 }
