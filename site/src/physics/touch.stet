// Finds where two convex shapes touch, or are about to.
import ./polygon { Bounds, Polygon, Side }
import ./vector { Vector }

// A polygon in its place, with its sides and bounds worked out once for all its neighbors.
pub data Hull { sides: List<Side>, bounds: Bounds }

// The normal points from the first shape to the second, and the gap is negative where they overlap.
pub data Touch { point: Vector, normal: Vector, gap: F64 }

pub fn Hull.new(outline: Polygon) -> Hull {
  Hull { sides: outline.sides(), bounds: outline.bounds() }
}

pub fn Hull.moved(self, offset: Vector) -> Hull {
  Hull {
    sides: @sides.map(it => Side { ..it, from: it.from + offset, to: it.to + offset }),
    bounds: @bounds.moved(offset),
  }
}

// How far the point is outside the side that keeps it furthest out. It's negative inside.
pub fn Hull.distance_to(self, point: Vector) -> F64 {
  var distance = -F64.infinity()
  for side in @sides { distance = max(distance, side.distance_to(point)) }
  distance
}

// Gives the two ends of the stretch where the shapes face each other, if they're within `reach`.
pub fn between(first: Hull, second: Hull, reach: F64) -> List<Touch> {
  (first_side, first_gap) = widest_gap(first, second)
  if first_gap > reach { return [] }
  (second_side, second_gap) = widest_gap(second, first)
  if second_gap > reach { return [] }

  // A near tie goes to the first shape, so that a joint's normal doesn't flicker between the two.
  if second_gap <= first_gap + 0.002 {
    return touches_along(first.sides[first_side], second, reach)
  }

  touches_along(second.sides[second_side], first, reach)
    .map(touch => Touch { ..touch, normal: -touch.normal })
}

// How deep one shape is in the other. It's negative if they're apart.
pub fn overlap(first: Hull, second: Hull) -> F64 {
  -max(widest_gap(first, second).1, widest_gap(second, first).1)
}

// Which side of `hull` keeps `other` furthest out, and by how much.
fn widest_gap(hull: Hull, other: Hull) -> (Int, F64) {
  var best = 0, widest = -F64.infinity()
  for i, side in hull.sides {
    var gap = F64.infinity()
    for other_side in other.sides { gap = min(gap, side.distance_to(other_side.from)) }
    if gap > widest {
      best = i
      widest = gap
    }
  }

  (best, widest)
}

fn touches_along(bed: Side, other: Hull, reach: F64) -> List<Touch> {
  facing = other.sides.min_by(side => side.normal.dot(bed.normal)) else return []
  along = bed.normal.quarter_turn()
  length = (bed.to - bed.from).dot(along)

  // Sides that face each other run in opposite directions.
  (start, end) = ((facing.to - bed.from).dot(along), (facing.from - bed.from).dot(along))
  if end <= start or end < 0.0 or start > length { return [] }

  var touches = List<Touch>()
  for distance in [max(start, 0.0), min(end, length)] {
    point = facing.to + (facing.from - facing.to) * ((distance - start) / (end - start))
    gap = bed.distance_to(point)
    if gap <= reach { touches.push(Touch { point, normal: bed.normal, gap }) }
  }

  touches
}
