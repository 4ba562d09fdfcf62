// Whether enough of a pot is uncovered for it to be in view.
import ../physics/touch { Hull }
import ../physics/vector { Vector }
import ./brick { Brick }
import ./outline
import ./pots { Form, Pot }

// A pot is in view if a third of the area of its body and lid is uncovered.
pub fn is_in_view(pot: Pot, bricks: [Brick]) -> Bool {
  near = bricks_near(pot, bricks)
  var area = 0.0, uncovered = 0.0
  for it in probes[Int(pot.form)] {
    area += it.area
    if not is_covered(pot.foot + it.point, near) { uncovered += it.area }
  }

  3.0 * uncovered >= area
}

// A point on a pot, which stands for a thin strip right across it. Only shares of the whole matter,
// so the area is that of the strip's right half.
data Probe { point: Vector, area: F64 }

const probes: List<List<Probe>> = Form.all.map(probes_on)
const probes_a_slice = 10

// Stepping across by this share of the width never falls in line with a brick's edge.
const golden_step = 0.6180339887

fn probes_on(form: Form) -> List<Probe> {
  var found = List<Probe>(), across = 0.5
  for (low, high) in outline.of(form).side {
    for i in 0..probes_a_slice {
      edge = low + (high - low) * ((F64(i) + 0.5) / F64(probes_a_slice))
      across += golden_step
      across -= across.floor()
      found.push(Probe {
        point: Vector(edge.x * (2.0 * across - 1.0), edge.y),
        area: edge.x * (low.y - high.y),
      })
    }
  }

  found
}

// Doors are laid with joints of 7 mm, which widen a little as the bricks shift.
const widest_joint = 1.0

// A pot reaches under 17 cm from its middle, and a whole brick about 12 from its own. So with a
// joint between them, they're apart if their middles are this far. It saves working out most
// outlines.
const too_far_to_cover = 30.0

fn bricks_near(pot: Pot, bricks: [Brick]) -> List<Hull> {
  middle = pot.foot - Vector(0.0, pot.form.height / 2.0)
  bounds = outline.of(pot.form).bounds.moved(pot.foot)
  var near = List<Hull>()
  for it in bricks {
    if it.is_in_play() and (it.motion.position - middle).length() < too_far_to_cover {
      hull = Hull(it.outline())
      if hull.bounds.is_within(widest_joint, bounds) { near.push(hull) }
    }
  }

  near
}

// Whether a point is behind a brick, or in the joint between two.
fn is_covered(point: Vector, bricks: [Hull]) -> Bool {
  var nearest = F64.infinity()
  for it in bricks {
    if not it.bounds.is_near(point, widest_joint) { continue }
    distance = it.distance_to(point)
    if distance <= 0.0 or nearest + distance <= widest_joint { return true }
    nearest = min(nearest, distance)
  }

  false
}
