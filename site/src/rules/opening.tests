import random
import ../physics/polygon { Polygon }
import ./laying { lay_wall }
import ./modeling { covers }
import ./pots { Form }

fn block(left: F64, top: F64, right: F64, bottom: F64) -> Brick {
  Brick(1, Polygon.rectangle(left, top, right, bottom))
}

// A doorway that's filled but for one hole.
fn around(left: F64, top: F64, right: F64, bottom: F64) -> List<Brick> {
  [
    block(-60.0, -130.0, left, 0.0),
    block(right, -130.0, 60.0, 0.0),
    block(-60.0, -130.0, 60.0, top),
    block(-60.0, bottom, 60.0, 1.0),
  ]
}

fn pot_of(form: Form) -> Pot { Pot { form, glaze: :plum, foot: Vector(-13.0, -38.0) } }

test "a pot needs a hole as wide and as high as all of it, and under a centimeter more" {
  (form, width, height) = each(
    (Form.bowl, 21.2, 11.0),
    (Form.crock, 17.9, 26.65),
    (Form.teapot, 19.4, 21.45),
    (Form.mug, 14.95, 13.0),
  )

  for (wider, higher, can_come_out) in [(0.9, 0.9, true), (-0.3, 9.0, false), (9.0, -0.3, false)] {
    bricks = around(-7.3, -47.1 - height - higher, -7.3 + width + wider, -47.1)
    expect (find(pot_of(form), bricks) is not none) == can_come_out
  }
}

test "a hole has to be within 30 cm, in a straight line" {
  // The hole has half a centimeter to spare each way round a bowl whose foot has gone this far.
  (way, can_come_out) = each(
    (Vector(30.0, 0.0), true),
    (Vector(30.6, 0.0), false),
    (Vector(0.0, 30.0), true),
    (Vector(0.0, -30.6), false),
    (Vector(21.0, -21.0), true),
    (Vector(22.0, -22.0), false),
  )

  foot = pot_of(:bowl).foot + way
  bricks = around(foot.x - 11.1, foot.y - 11.5, foot.x + 11.1, foot.y + 0.5)
  expect (find(pot_of(:bowl), bricks) is not none) == can_come_out
}

test "a brick is in the way if it's partly drawn or has fallen, and not once it's stacked" {
  plug = block(-60.0, -130.0, 60.0, 0.0)
  expect find(pot_of(:mug), [Brick { ..plug, drawn: 999_999 }]) is none
  expect find(pot_of(:mug), [Brick { ..plug, place: :pit }]) is none
  expect find(pot_of(:mug), [Brick { ..plug, place: :stack }]) == pot_of(:mug).foot
}

// The slow model looks at points along every edge, and shares only the outline with the search.
fn is_clear(pot: Pot, foot: Vector, bricks: [Hull], margin: F64) -> Bool {
  (foot - pot.foot).length() <= 30.0 - margin
    and outline.of(pot.form).pieces.all(piece => piece.sides.all(side => {
      [0.0, 0.25, 0.5, 0.75].all(share => {
        point = foot + side.from + (side.to - side.from) * share
        is_in_doorway(point, margin) and not bricks.any(it => covers(it, point, margin))
      })
    }))
}

// The arch's stones are flat underneath, and so come up to 0.23 inside its circle.
fn is_in_doorway(point: Vector, margin: F64) -> Bool {
  from_middle = Vector(point.x, min(point.y + 70.0, 0.0)).length()
  point.y <= -margin and from_middle <= 52.0 - 1.5 * margin
}

test "among tumbled bricks, the search agrees with trying every place" {
  set_time_limit(2m)
  seed = each(1..=6)
  var rng = random.new(u64(seed))
  bricks = lay_wall(seed).bricks.filter(_ => rng.below(100) < 35).map(it => {
    var tumbled = copy it
    tumbled.motion.angle = rng.float() - 0.5
    tumbled
  })

  outlines = bricks.map(it => Hull(it.outline()))
  for pot in pots.load_kiln(seed) {
    if find(pot, bricks) is some(foot) {
      expect is_clear(pot, foot, outlines, -0.001)
      continue
    }

    for x in -30..=30 {
      for y in -30..=30 {
        expect not is_clear(pot, pot.foot + Vector(F64(x), F64(y)), outlines, 0.6)
      }
    }
  }
}

test "every form of pot can come out of an empty doorway, from every place on the shelves" {
  form = each(Form.all)
  for loaded in pots.load_kiln(1) {
    pot = Pot { ..loaded, form }
    expect find(pot, []) is some(foot) and is_clear(pot, foot, [], -0.001)
  }
}
