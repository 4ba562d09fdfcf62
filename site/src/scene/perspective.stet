// The physics is flat. This gives its bricks some thickness in the picture.
import ../physics/polygon { Polygon }
import ../physics/vector { Vector }
import ../rules/brick { Brick }
import ./drawing { path_of }

const eye = Vector { x: 0.0, y: -72.0 }

// The faces of the door's bricks that run back into the kiln, and show wherever there's a hole.
pub fn inner_faces(bricks: [Brick]) -> Text {
  var path = ""
  for it in bricks {
    if it.place != :doorway { continue }
    front = it.outline()
    back = Polygon { corners: front.corners.map(corner => eye + (corner - eye) * 0.965) }
    path.add(faces_between(front, back))
  }

  path
}

// The path of a prism's sides, apart from those that its front hides.
fn faces_between(front: Polygon, back: Polygon) -> Text {
  var path = ""
  for i, side in front.sides() {
    if side.distance_to(back.corners[i]) <= 0.0 { continue }
    far_end = back.corners[(i + 1) % back.corners.size]
    path.add(path_of(Polygon { corners: [side.from, back.corners[i], far_end, side.to] }))
  }

  path
}
