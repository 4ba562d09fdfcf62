// Finds an opening in the wall that a pot can be lifted out through.
import ../physics/touch { Hull }
import ../physics/vector { Vector }
import ./brick { Brick }
import ./kiln { Place }
import ./outline
import ./pots { Pot }

// How far a pot's foot can be moved behind the wall.
pub const reach = 30.0

// The search halves its squares until every point of one is this near to its middle.
const tolerance = 0.4

// Whether the pot could come out with its foot there. The kiln's stones are all round the doorway,
// and thicker than anyone can reach, so a pot that's clear of them is inside it.
pub spec fn fits(pot: Pot, foot: Vector, bricks: [Brick]) -> Bool {
  (foot - pot.foot).length() <= 30.0
    and every it in bricks {
      it.place == :stack or not outline.of(pot.form).overlaps(foot, Hull(it.outline()))
    }
    and every stone in kiln.doorway_stones { not outline.of(pot.form).overlaps(foot, stone) }
}

// Where the pot's foot is as it comes out, if it can.
pub fn find(pot: Pot, bricks: [Brick]) -> Vector? {
  claim if result is some(foot) { fits(pot, foot, bricks) }

  in_the_way = bricks.filter(it => it.is_in_play()).map(it => Hull(it.outline()))
  search(pot, in_the_way + kiln.doorway_stones, pot.foot, reach)
}

// Looks in the square that goes `half` each way from `middle`, and first in the part of it that's
// nearest to the pot.
fn search(pot: Pot, obstacles: [Hull], middle: Vector, half: F64) -> Vector? {
  claim if result is some(foot) { not misses_by(pot, obstacles, foot, 0.0) }

  // Moving the pot can't gain more room than the distance that it's moved.
  to_corner = half * 1.415
  if misses_by(pot, obstacles, middle, to_corner) { return none }
  if not misses_by(pot, obstacles, middle, 0.0) { return middle }
  if to_corner <= tolerance { return none }

  quarters = [(-1.0, -1.0), (1.0, -1.0), (-1.0, 1.0), (1.0, 1.0)].map(
    ((x, y)) => middle + Vector(x, y) * (half / 2.0)
  )
  for quarter in quarters.sorted_by(it => (it - pot.foot).length()) {
    if search(pot, obstacles, quarter, half / 2.0) is some(foot) { return foot }
  }

  none
}

// Whether the pot would be out of reach there, or inside something, by more than this distance.
fn misses_by(pot: Pot, obstacles: [Hull], foot: Vector, distance: F64) -> Bool {
  shape = outline.of(pot.form)
  not ((foot - pot.foot).length() <= reach + distance)
    or obstacles.any(it => shape.overlaps(foot, it, depth: distance))
}
