// The physics is flat. This gives its bricks some thickness in the picture.
import ../physics/polygon { Polygon }
import ../physics/touch { Hull }
import ../physics/vector { Vector }
import ../rules/brick { Brick }
import ./drawing { path_of }

const eye = Vector { x: 0.0, y: -72.0 }

// The faces of the door's bricks that run back into the kiln, and show wherever there's a hole.
pub fn inner_faces(bricks: [Brick]) -> Text {
  var path = ""
  for it in bricks {
    if it.place != :doorway { continue }
    front = it.outline()
    back = Polygon { corners: front.corners.map(corner => eye + (corner - eye) * 0.965) }
    path.add(faces_between(front, back))
  }

  path
}

// The path of a prism's sides, apart from those that its front hides.
fn faces_between(front: Polygon, back: Polygon) -> Text {
  var path = ""
  for i, side in front.sides() {
    if side.distance_to(back.corners[i]) <= 0.0 { continue }
    far_end = back.corners[(i + 1) % back.corners.size]
    path.add(path_of(Polygon { corners: [side.from, back.corners[i], far_end, side.to] }))
  }

  path
}

// A brick that's being drawn out looks larger, and sags.
pub fn magnification(it: Brick) -> F64 { 1.0 + 0.16 * it.share_drawn() }

pub fn front_center(it: Brick) -> Vector {
  it.motion.position + ((it.motion.position - eye) * 0.05 + Vector(0.0, 5.5)) * it.share_drawn()
}

pub fn front_of(it: Brick) -> Polygon {
  magnified = Polygon {
    corners: it.identity.solid.outline.corners.map(corner => corner * magnification(it)),
  }

  magnified.placed(front_center(it), angle: it.motion.angle)
}

pub fn outer_faces(it: Brick) -> Text { faces_between(front_of(it), it.outline()) }

// The bricks that are partly drawn out, with the nearest last.
pub fn sticking_out(bricks: [Brick]) -> List<Brick> {
  bricks.filter(it => it.is_in_play() and it.drawn > 0).sorted_by(it => it.drawn)
}

// The index of the nearest brick that shows at a point. A point in a joint counts for a brick
// beside it.
pub fn brick_at(bricks: [Brick], point: Vector) -> Int? {
  distances = bricks.map(it => distance_to(it, point))
  for margin in [0.0, 0.8] {
    under = bricks.filter(it => distances[it.index()] <= margin)
    if under.max_by(it => (it.drawn, it.place == :pit)) is some(nearest) { return nearest.index() }
  }

  none
}

// How far a point is outside a brick's front, unless it's on the brick's own place in the wall.
fn distance_to(it: Brick, point: Vector) -> F64 {
  if not it.is_in_play() { return F64.infinity() }
  if Hull(it.outline()).distance_to(point) <= 0.0 { return 0.0 }
  Hull(front_of(it)).distance_to(point)
}
