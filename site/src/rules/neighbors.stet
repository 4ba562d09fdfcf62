// Finds the brick that an arrow key should move to.
import ../physics/vector { Vector }
import ./brick { Brick }
import ./laying { brick_height }

pub fn nearest(bricks: [Brick], point: Vector) -> Int? {
  bricks.filter(it => it.is_in_play()).min_by(it => (it.motion.position - point).length())?.index()
}

pub type Arrow = left | right | up | down

// Up and Down go to whichever brick lies best that way, and some bricks of a heap are nobody's
// best. So Left and Right pass through them all: along a course, and from its end to the next one.
pub fn next(bricks: [Brick], index: Int, arrow: Arrow) -> Int? {
  from = bricks[index]
  in_play = bricks.filter(it => it.is_in_play())
  best = try match arrow {
    :left => in_play.filter(it => turn_of(it) < turn_of(from)).max_by(turn_of)
    :right => in_play.filter(it => turn_of(it) > turn_of(from)).min_by(turn_of)
    :up => best_toward(in_play, from.motion.position, Vector(0.0, -1.0))
    :down => best_toward(in_play, from.motion.position, Vector(0.0, 1.0))
  }

  best.index()
}

// No two bricks have the same turn.
fn turn_of(it: Brick) -> (F64, F64, Int) {
  course = (-it.motion.position.y / brick_height).floor()
  (course, it.motion.position.x, it.identity.number)
}

// Courses are staggered, so straying to one side counts for less than going further.
fn best_toward(bricks: [Brick], from: Vector, direction: Vector) -> Brick? {
  bricks.filter(it => (it.motion.position - from).dot(direction) > 2.0).min_by(it => {
    offset = it.motion.position - from
    offset.dot(direction) + 0.7 * offset.cross(direction).abs()
  })
}
