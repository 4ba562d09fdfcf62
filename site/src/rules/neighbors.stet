// Finds the brick that an arrow key should move to.
import ../physics/vector { Vector }
import ./brick { Brick }

pub fn nearest(bricks: [Brick], point: Vector) -> Int? {
  bricks
    .filter(it => it.place != :stack)
    .min_by(it => (it.motion.position - point).length())
    ?.index()
}

// Bricks are wide and their courses are staggered, so straying matters more across than up or down.
pub fn next(bricks: [Brick], from: Vector, direction: Vector) -> Int? {
  ahead =
    bricks.filter(it => it.place != :stack and (it.motion.position - from).dot(direction) > 2.0)
  best = try ahead.min_by(it => {
    offset = it.motion.position - from
    offset.dot(direction)
      + offset.cross(direction).abs() * (if direction.y == 0.0 { 3.0 } else { 0.7 })
  })

  best.index()
}
