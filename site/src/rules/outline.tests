// Each of these was worked out by hand from the curves.
test "an outline takes in handles, spouts and lids" {
  (form, left, top, right) = each(
    (Form.bowl, -10.6, -11.0, 10.6),
    (Form.crock, -8.95, -26.65, 8.95),
    (Form.teapot, -11.7, -21.45, 7.7),
    (Form.mug, -5.2, -13.0, 9.78),
    (Form.jug, -7.63, -25.1, 11.15),
  )

  bounds = of(form).bounds
  expect bounds.left.is_near(left, 0.3) and bounds.right.is_near(right, 0.3)
  expect bounds.top.is_near(top, 0.3) and bounds.bottom == 0.0
}

fn speck(point: Vector, radius: F64) -> Hull {
  Hull(Polygon.rectangle(-radius, -radius, radius, radius).placed(point))
}

test "an outline is within 3 mm of the pot as it's drawn" {
  form = each(Form.all)
  var edge = List<Vector>()
  for step in 0..=50 {
    for curve in body(form) + lid(form) {
      point = curve.at(F64(step) / 50.0)
      edge.extend([point, Vector(-point.x, point.y)])
    }

    for curve in fittings(form) {
      for turn in 0..24 {
        edge.push(curve.at(F64(step) / 50.0) + Vector.at_angle(F64(turn) * 0.2618) * 0.7)
      }
    }
  }

  // These specks' corners are 3 mm from their middles.
  foot = Vector(13.0, -38.0)
  expect edge.all(point => of(form).overlaps(foot, speck(foot + point, 0.21)))
  for side in of(form).pieces.flat_map(it => it.sides) {
    expect edge.any(point => (point - side.from).length() < 0.3)
  }
}

test "a brick can lie beside a goblet's stem, though not beside its foot" {
  expect not of(:goblet).overlaps(Vector {}, speck(Vector(4.0, -5.0), 1.0))
  expect of(:goblet).overlaps(Vector {}, speck(Vector(4.0, -0.5), 1.0))
}
