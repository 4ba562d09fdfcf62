// Bricks up the doorway from a seed, one course at a time.
import random { Rng }
import ../physics/polygon { Polygon }
import ../physics/vector { Vector }
import ./brick { Brick }
import ./firing { Firing }
import ./kiln
import ./pots
import ./wall { Wall }

pub const brick_height = 8.4

// A brick shows its long side or its end, and a few have been cut.
const lengths = [22.5, 22.5, 22.5, 17.0, 11.0, 11.0]
const shortest = 8.0
const joint_width = 0.7
const smallest_area = 30.0

// A brick may be this much taller or shorter than the usual one. That's several times as much as
// the wall's weight squeezes a joint, so the tall bricks take the load and the short ones are left
// loose.
const unevenness = 0.09

data Span { left: F64, right: F64 }

pub fn lay_wall(seed: Int) -> Wall {
  var rng = random.new(u64.wrap(seed))
  var wall = Wall([], firing: Firing(pots.load_kiln(seed)))
  var spans = List<Span>()
  loop {
    bed = top_of(wall.bricks, Span { left: -kiln.half_width, right: kiln.half_width })
    half_width = kiln.half_width_at(bed)
    if half_width < 20.0 { break }
    spans = best_bond(edit rng, half_width, spans)
    wall = Wall(with_course(edit rng, wall.bricks, spans), firing: wall.firing)
    wall.settle(3)
  }

  wall.settle(600)
  wall
}

// The y of the highest brick within a span, or else of the sill.
fn top_of(bricks: [Brick], span: Span) -> F64 {
  var top = 0.0
  for it in bricks {
    bounds = it.outline().bounds()
    if bounds.left < span.right and span.left < bounds.right { top = min(top, bounds.top) }
  }

  top
}

fn with_course(edit rng: Rng, laid: [Brick], spans: [Span]) -> List<Brick> {
  var bricks = laid.list()
  for span in spans {
    outline = kiln.trim_to_arch(uneven_brick(edit rng, span, top_of(laid, span)))
    if outline.area() < smallest_area { continue }
    bricks.push(Brick(bricks.size + 1, outline, grain: rng.below(1_000_000)))
  }

  bricks
}

fn uneven_brick(edit rng: Rng, span: Span, bed: F64) -> Polygon {
  top = bed - brick_height + (rng.float() * 2.0 - 1.0) * unevenness
  taper = (rng.float() - 0.5) * unevenness / 2.0
  Polygon {
    corners: [
      Vector(span.left, top - taper),
      Vector(span.right, top + taper),
      Vector(span.right, bed),
      Vector(span.left, bed),
    ],
  }
}

// Tries a few courses, and keeps the one whose joints best avoid those of the course below.
fn best_bond(edit rng: Rng, half_width: F64, below: [Span]) -> List<Span> {
  var best = random_course(edit rng, half_width)
  for _ in 0..30 {
    course = random_course(edit rng, half_width)
    if least_lap(course, below) > least_lap(best, below) { best = course }
  }

  best
}

fn least_lap(course: [Span], below: [Span]) -> F64 {
  var least = F64.infinity()
  for i in 1..course.size {
    for j in 1..below.size { least = min(least, (course[i].left - below[j].left).abs()) }
  }

  least
}

fn random_course(edit rng: Rng, half_width: F64) -> List<Span> {
  var left = -half_width + joint_width
  var spans = List<Span>()
  for length in random_lengths(edit rng, 2.0 * (half_width - joint_width)) {
    spans.push(Span { left, right: left + length })
    left += length + joint_width
  }

  spans
}

// One brick in each course is cut to close it.
fn random_lengths(edit rng: Rng, width: F64) -> List<F64> {
  var chosen = List<F64>(), room = width
  while room > lengths[0] {
    length = lengths[rng.below(lengths.size)]
    if room - length - joint_width < shortest { continue }
    chosen.push(length)
    room -= length + joint_width
  }

  chosen.push(room)
  rng.shuffle(edit chosen)
  chosen
}
