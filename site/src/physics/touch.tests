import math { pi }

const bed = Hull(Polygon.rectangle(0.0, 0.0, 20.0, 8.0))

test "a brick that overhangs another touches it at the two ends of their joint" {
  upper = Hull(Polygon.rectangle(12.0, -8.0, 32.0, 0.0))
  touches = between(bed, upper, 0.1)
  expect touches.map(touch => touch.point) == [Vector(12.0, 0.0), Vector(20.0, 0.0)]
  expect touches.all(touch => touch.normal == Vector(0.0, -1.0) and touch.gap == 0.0)
}

test "a brick on its corner touches at one point, whichever shape comes first" {
  square = Polygon.rectangle(-1.0, -1.0, 1.0, 1.0)
  diamond = Hull(square.placed(Vector(5.0, -1.4), angle: pi / 4.0))
  expect between(bed, diamond, 0.1).map(touch => touch.normal.y) == [-1.0]
  expect between(diamond, bed, 0.1).map(touch => touch.normal.y) == [1.0]
  expect overlap(bed, diamond).is_near(0.0142, 0.0001)
}

test "bricks that are out of reach don't touch" {
  beside = Hull(Polygon.rectangle(20.5, 0.0, 40.0, 8.0))
  expect between(bed, beside, 0.4).is_empty()
  expect between(bed, beside, 0.6).map(touch => touch.gap) == [0.5, 0.5]
}
