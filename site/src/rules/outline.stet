// The shape of each form of pot, with its foot at the origin. The picture is drawn from these same
// curves, so what looks as if it fits does.
import ../physics/polygon { Bounds, Polygon }
import ../physics/touch { Hull }
import ../physics/vector { Vector }
import ./pots { Form }

pub const fitting_width = 1.4

// A Bézier curve, which runs from its first point to its last.
pub data Curve { points: List<Vector> }

fn Curve.new(points: [(F64, F64)]) -> Curve {
  Curve { points: points.map(((x, y)) => Vector(x, y)) }
}

fn Curve.at(self, share: F64) -> Vector {
  var points = copy @points
  for size in reverse 1..points.size {
    for i in 0..size { points[i] += (points[i + 1] - points[i]) * share }
  }

  points[0]
}

fn Curve.chords(self, count: Size) -> List<(Vector, Vector)> {
  List.filled_by(count, i => (@at(F64(i) / F64(count)), @at(F64(i + 1) / F64(count))))
}

// Curves from the first point to the last, which are drawn toward each of the others.
pub fn smooth(points: [Vector]) -> List<Curve> {
  var curves = List<Curve>(), start = points[0]
  for i in 1..points.size - 1 {
    end = if i + 2 == points.size { points[i + 1] } else { (points[i] + points[i + 1]) / 2.0 }
    curves.push(Curve { points: [start, points[i], end] })
    start = end
  }

  curves
}

// A body and a lid are each given by their right side, going up.
pub fn body(form: Form) -> List<Curve> { smooth(form.profile()) }

pub fn lid(form: Form) -> List<Curve> {
  match form {
    :crock => [
      Curve([(7.0, -21.0), (5.0, -23.6), (1.0, -23.8)]),
      Curve([(1.0, -23.8), (2.2, -24.8), (1.5, -26.65), (0.1, -26.65)]),
    ]
    :teapot => [
      Curve([(4.0, -13.0), (3.0, -14.6), (0.7, -14.7)]),
      Curve([(0.7, -14.7), (1.55, -15.4), (1.05, -16.65), (0.1, -16.65)]),
    ]
    else => []
  }
}

// The lines down the middle of handles and spouts.
pub fn fittings(form: Form) -> List<Curve> {
  match form {
    :jug => [
      Curve([(4.0, -21.5), (12.0, -24.0), (12.0, -13.0), (7.0, -10.0)]),
      Curve([(-4.0, -23.6), (-5.6, -24.4)]),
    ]
    :amphora => [
      Curve([(3.0, -24.0), (10.0, -26.0), (9.0, -20.0), (7.0, -17.0)]),
      Curve([(-3.0, -24.0), (-10.0, -26.0), (-9.0, -20.0), (-7.0, -17.0)]),
    ]
    :teapot => [
      Curve([(-5.0, -11.0), (-8.0, -24.0), (8.0, -24.0), (5.0, -11.0)]),
      Curve([(-7.0, -4.0), (-10.0, -5.0), (-9.0, -9.0), (-11.0, -11.0)]),
      Curve([(-11.0, -11.0), (-9.0, -10.0), (-9.0, -6.0), (-7.0, -6.0)]),
    ]
    :mug => [Curve([(4.6, -10.6), (10.5, -12.0), (10.5, -3.0), (5.0, -3.2)])]
    else => []
  }
}

// A whole pot, cut into convex pieces. `side` is the lines up the right side of its body and lid.
pub data Outline { pieces: List<Hull>, bounds: Bounds, side: List<(Vector, Vector)> }

const outlines: List<Outline> = Form.all.map(cut_up)

pub fn of(form: Form) -> read Outline { outlines[Int(form)] }

fn cut_up(form: Form) -> Outline {
  side = (body(form) + lid(form)).flat_map(it => it.chords(4))
  slices = side.map(((low, high)) => slice(low, high))
  strips = fittings(form).flat_map(it => it.chords(10)).map(((from, to)) => strip(from, to))
  pieces = slices + strips
  Outline {
    pieces: pieces.map(it => Hull(it)),
    bounds: Polygon { corners: pieces.flat_map(it => it.corners) }.bounds(),
    side,
  }
}

fn slice(low: Vector, high: Vector) -> Polygon {
  Polygon { corners: [Vector(-high.x, high.y), high, low, Vector(-low.x, low.y)] }
}

// A strip runs on a little at each end, where the line that's drawn is rounded.
fn strip(from: Vector, to: Vector) -> Polygon {
  along = (to - from).unit() * (fitting_width / 2.0)
  across = along.quarter_turn()
  (start, end) = (from - along * 0.7, to + along * 0.7)
  Polygon { corners: [start - across, end - across, end + across, start + across] }
}

// Whether some piece is more than `depth` deep in the hull, when the pot's foot is at `foot`.
pub fn Outline.overlaps(self, foot: Vector, hull: Hull, depth: F64 = 0.0) -> Bool {
  bounds = hull.bounds.moved(-foot)
  @bounds.is_within(-depth, bounds)
    and @pieces.any(
      it => it.bounds.is_within(-depth, bounds) and touch.overlap(it.moved(foot), hull) > depth
    )
}
