import ../physics/polygon { Polygon }
import ../physics/touch { Hull }
import ./brick { Brick }
import ./in_view { is_in_view }
import ./kiln { Place }
import ./laying { lay_wall }
import ./modeling { covers }
import ./outline
import ./samples { column, pull_out }

test "a new door hides all twelve pots, which are all different" {
  seed = each(1..=8)
  firing = load_kiln(seed)
  wall = lay_wall(seed)
  expect Set.of(firing.map(pot => pot.title())).size == 12
  expect firing.all(pot => is_in_view(pot, []) and not is_in_view(pot, wall.bricks))
}

test "a pot comes into view once a third of it is uncovered" {
  // This stands from 3 to 33, behind bricks that are each 10 high.
  vase = Pot { form: :vase, glaze: :plum, foot: Vector(10.0, -3.0) }
  var wall = column(4)
  _ = pull_out(edit wall, 3)
  expect not is_in_view(vase, wall.bricks)
  _ = pull_out(edit wall, 2)
  expect is_in_view(vase, wall.bricks)
}

// A slow model of the share of a pot's body and lid that's uncovered. It looks every 2 mm, and
// takes a joint to be a gap of up to a centimeter with a brick on both sides.
fn modeled_share(pot: Pot, bricks: [Brick]) -> F64 {
  near = bricks
    .filter(it => it.place != :stack and (it.motion.position - pot.foot).length() < 45.0)
    .map(it => Hull(it.outline()))
  edge = (outline.body(pot.form) + outline.lid(pot.form)).flat_map(it => points_along(it.points))
  var total = 0, uncovered = 0
  for row in 0..150 {
    y = -0.2 * (F64(row) + 0.5)
    radius = edge.first_where(it => it.y < y)?.x else 0.0
    for step in -55..55 {
      x = 0.2 * (F64(step) + 0.5)
      if x.abs() > radius { continue }
      total += 1
      point = pot.foot + Vector(x, y)
      beside = near.filter(it => covers(it, point, 1.0))
      if not [Vector(1.0, 0.0), Vector(0.0, 1.0)].any(way => is_closed(point, way, beside)) {
        uncovered += 1
      }
    }
  }

  F64(uncovered) / F64(total)
}

fn points_along(controls: [Vector]) -> List<Vector> {
  List.filled_by(101, i => on_curve(controls, F64(i) / 100.0))
}

fn on_curve(controls: [Vector], share: F64) -> Vector {
  if controls.size == 1 { return controls[0] }
  on_curve(controls[..controls.size - 1], share) * (1.0 - share)
    + on_curve(controls[1..], share) * share
}

// A point that's on a brick is no distance from it either way.
fn is_closed(point: Vector, way: Vector, bricks: [Hull]) -> Bool {
  millimeters_to_brick(point, way, bricks) + millimeters_to_brick(point, -way, bricks) <= 10
}

fn millimeters_to_brick(point: Vector, way: Vector, bricks: [Hull]) -> Int {
  for far in 0..=10 {
    if bricks.any(it => covers(it, point + way * (F64(far) / 10.0), 0.0)) { return far }
  }

  11
}

fn expect_fair_view(pot: Pot, bricks: [Brick]) {
  share = modeled_share(pot, bricks)
  if share < 0.28 { expect not is_in_view(pot, bricks) }
  if share > 0.38 { expect is_in_view(pot, bricks) }
}

test "under 28% of a pot's area uncovered is hidden, and over 38% is in view, whatever the holes" {
  set_time_limit(2m)
  door = each(1..=12)
  var rng = random.new(u64(door)), bricks = copy lay_wall(door).bricks
  for _ in 0..5 {
    // Some bricks go, and some are knocked askew or into the pit.
    for _ in 0..8 {
      edit it = bricks[rng.below(bricks.size)]
      it.place = [Place.stack, :stack, :stack, :pit, :doorway][rng.below(5)]
      it.motion.position += Vector(rng.float() - 0.5, rng.float() - 0.5) * 8.0
      it.motion.angle += rng.float() - 0.5
    }

    for pot in load_kiln(door) { expect_fair_view(pot, bricks) }
  }
}

test "that holds for every form, whichever side it's uncovered from" {
  set_time_limit(2m)
  pot = Pot { form: each(Form.all), glaze: :plum, foot: Vector(0.0, 0.0) }
  for step in 0..20 {
    (x, y) = (F64(step) * 0.5 - 5.0, F64(step) * -1.25)
    for cover in [
      Polygon.rectangle(-12.0, -31.0, 12.0, y),
      Polygon.rectangle(-12.0, y, 12.0, 1.0),
      Polygon.rectangle(x, -31.0, 12.0, 1.0),
    ] {
      expect_fair_view(pot, [Brick(1, cover)])
    }
  }
}

test "joints uncover nothing, however many there are" {
  pot = Pot { form: each(Form.all), glaze: :plum, foot: Vector(0.0, 0.0) }
  tiles = List.filled_by(80, i => {
    (x, y) = (F64(i % 8) * 3.2 - 12.5, F64(i / 8) * 3.2 - 31.0)
    Brick(i + 1, Polygon.rectangle(x, y, x + 2.5, y + 2.5))
  })

  expect not is_in_view(pot, tiles)
}
