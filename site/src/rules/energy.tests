// A wall's energy, in kilogram-centimeters: that of its bricks' height and movement, and what's
// stored in its squeezed joints.
import ../physics/contact { Contact }
import ./brick { Brick }
import ./newton { gravity }
import ./wall { Wall }

pub fn energy_of(it: Wall) -> F64 {
  it.bricks.sum(in_brick) + it.contacts.sum(joint => in_joint(joint, it.bricks))
}

// A stacked brick keeps the height that it was pulled from, so the hand takes none of that away.
fn in_brick(it: Brick) -> F64 {
  solid = it.identity.solid
  motion = it.motion
  moving = solid.mass * motion.velocity.dot(motion.velocity) + solid.inertia * motion.spin.powi(2)
  moving / (2.0 * gravity) - solid.mass * motion.position.y
}

fn in_joint(it: Contact, bricks: [Brick]) -> F64 {
  stiffness = 1500.0 * min(firmness(it.first, bricks), firmness(it.second, bricks))

  // Any stretch beyond what friction can hold is slip, which stores nothing.
  stretch = min(it.shear.abs(), 0.7 * it.force.pressure / stiffness)
  stiffness * (min(it.gap, 0.0).powi(2) + stretch.powi(2)) / 2.0
}

fn firmness(index: Int, bricks: [Brick]) -> F64 {
  it = bricks.get(index) else return 1.0
  max((1.0 - it.share_drawn()).powi(2), 0.03)
}
