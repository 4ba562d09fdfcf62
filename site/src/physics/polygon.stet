import ./vector { Vector }

// A convex shape, whose corners run clockwise on the screen.
pub data Polygon { corners: List<Vector> }

// One side of a polygon. Its normal is a unit vector that points outward.
pub data Side { from: Vector, to: Vector, normal: Vector }

pub data Bounds { left: F64, top: F64, right: F64, bottom: F64 }

pub fn Side.new(from: Vector, to: Vector) -> Side {
  Side { from, to, normal: (from - to).unit().quarter_turn() }
}

// How far outside this side the point is. It's negative for a point on the inside.
pub fn Side.distance_to(self, point: Vector) -> F64 {
  (point.x - @from.x) * @normal.x + (point.y - @from.y) * @normal.y
}

pub fn Bounds.is_within(self, distance: F64, other: Bounds) -> Bool {
  @top - distance <= other.bottom
    and other.top - distance <= @bottom
    and @left - distance <= other.right
    and other.left - distance <= @right
}

pub fn Bounds.is_near(self, point: Vector, distance: F64) -> Bool {
  @top - distance <= point.y <= @bottom + distance
    and @left - distance <= point.x <= @right + distance
}

pub fn Bounds.moved(self, offset: Vector) -> Bounds {
  Bounds {
    left: @left + offset.x,
    top: @top + offset.y,
    right: @right + offset.x,
    bottom: @bottom + offset.y,
  }
}

pub fn Polygon.rectangle(left: F64, top: F64, right: F64, bottom: F64) -> Polygon {
  Polygon {
    corners: [Vector(left, top), Vector(right, top), Vector(right, bottom), Vector(left, bottom)],
  }
}

pub fn Polygon.sides(self) -> List<Side> {
  List.filled_by(@corners.size, i => Side(@corners[i], @corners[(i + 1) % @corners.size]))
}

pub fn Polygon.bounds(self) -> Bounds {
  var left = F64.infinity(), top = F64.infinity(), right = -F64.infinity(), bottom = -F64.infinity()
  for corner in @corners {
    left = min(left, corner.x)
    top = min(top, corner.y)
    right = max(right, corner.x)
    bottom = max(bottom, corner.y)
  }

  Bounds { left, top, right, bottom }
}

pub fn Polygon.area(self) -> F64 { @sides().sum(side => side.from.cross(side.to)) / 2.0 }

pub fn Polygon.center(self) -> Vector {
  var total = Vector {}
  for side in @sides() { total += (side.from + side.to) * side.from.cross(side.to) }
  total / (6.0 * @area())
}

// The moment of inertia about the origin, for a mass of 1.
pub fn Polygon.inertia(self) -> F64 {
  total = @sides().sum(side => {
    (a, b) = (side.from, side.to)
    a.cross(b) * (a.dot(a) + a.dot(b) + b.dot(b))
  })

  total / (12.0 * @area())
}

// Turns the shape about the origin, and then moves it.
pub fn Polygon.placed(self, offset: Vector, angle: F64 = 0.0) -> Polygon {
  heading = Vector.at_angle(angle)
  Polygon { corners: @corners.map(corner => corner.turned(heading) + offset) }
}

// Cuts away all that's outside the line of `blade`, which may leave no corners.
pub fn Polygon.cut(self, blade: Side) -> Polygon {
  var corners = List<Vector>()
  for side in @sides() {
    (start, end) = (blade.distance_to(side.from), blade.distance_to(side.to))
    if start <= 0.0 { corners.push(side.from) }
    if start * end < 0.0 {
      corners.push(side.from + (side.to - side.from) * (start / (start - end)))
    }
  }

  Polygon { corners }
}
