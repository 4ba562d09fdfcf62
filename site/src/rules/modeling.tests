// What the slow models have in common. The code that they check uses none of it.
import ../physics/touch { Hull }
import ../physics/vector { Vector }

// Whether a point is inside every side of a shape, or no more than `margin` outside it.
pub fn covers(shape: Hull, point: Vector, margin: F64) -> Bool {
  shape.sides.all(side => side.distance_to(point) <= margin)
}
