import math { pi }
import ./touch { Hull }

const slab = Polygon.rectangle(-3.0, -1.0, 3.0, 1.0)

test "a rectangle has the area, center and inertia that the textbook gives" {
  expect slab.area() == 12.0
  expect slab.placed(Vector(5.0, 7.0)).center() == Vector(5.0, 7.0)
  expect slab.inertia().is_near((36.0 + 4.0) / 12.0, 1e-12)
}

test "a shape that's stood on end covers other points" {
  (flat, upright) = (Hull(slab), Hull(slab.placed(Vector {}, angle: pi / 2.0)))
  for (point, to_flat, to_upright) in [
    (Vector(2.5, 0.0), -0.5, 1.5),
    (Vector(0.0, 2.5), 1.5, -0.5),
    (Vector(3.4, 0.0), 0.4, 2.4),
  ] {
    expect flat.distance_to(point).is_near(to_flat, 1e-12)
    expect upright.distance_to(point).is_near(to_upright, 1e-12)
  }
}

test "a cut keeps what's inside the blade" {
  half = slab.cut(Side(Vector(-3.0, -1.0), Vector(3.0, 1.0)))
  expect half.corners == [Vector(-3.0, -1.0), Vector(3.0, 1.0), Vector(-3.0, 1.0)]
  expect slab.cut(Side(Vector(0.0, -9.0), Vector(0.0, 9.0))).bounds().right == 0.0
  expect slab.cut(Side(Vector(-4.0, -9.0), Vector(-4.0, 9.0))).corners.is_empty()
}
