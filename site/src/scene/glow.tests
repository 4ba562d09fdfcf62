// Compares the lines on the page with the contacts of a wall that has had the same pull.
import test_tabs { BrowserTab, css, wait }
import ../physics/vector { Vector }
import ../player { hold, open_door }
import ../reading { points_in }
import ../rules/hand { Hand }
import ../rules/laying { lay_wall }
import ../rules/samples { pull_out }

// `through` is where a line crosses its joint.
data Line { through: Vector, width: F64 }

fn lines_drawn(tab: BrowserTab, place: Place) -> List<Line> {
  var lines = List<Line>()
  for band in 1..=20 {
    halo = css(".glow-{place.name} .halo:nth-child({band})")
    core = css(".glow-{place.name} .core:nth-child({20 + band})")
    path = tab.attribute(core, "d") else ""
    expect (tab.attribute(halo, "d") else "") == path
    width = tab.attribute(core, "stroke-width")?.to_float() else panic("it has no width")
    points = points_in(path)
    for i in 0..points.size by 5 { lines.push(Line { through: points[i + 2], width }) }
  }

  lines
}

// Each joint that bears ten grams has a line through its center of pressure. Its width is an eighth
// of the square root of its force, from a quarter of a kilogram up to 100.
fn lines_due(twin: Wall, place: Place) -> List<Line> {
  bearing =
    twin.contacts.filter(it => it.force.pressure >= 0.01 and twin.bricks[it.first].place == place)
  var lines = List<Line>()
  for pair in Set.of(bearing.map(it => (it.first, it.second))) {
    var force = Vector {}, moment = Vector {}, pressure = 0.0
    for it in bearing {
      if (it.first, it.second) != pair { continue }
      force += it.thrust()
      moment += it.point * it.force.pressure
      pressure += it.force.pressure
    }

    lines.push(Line {
      through: moment / pressure,
      width: force.length().clamp(0.25, 100.0).sqrt() / 8.0,
    })
  }

  lines
}

fn expect_lines_of(twin: Wall, tab: BrowserTab) {
  for place in [Place.doorway, :pit] {
    (drawn, due) = (lines_drawn(tab, place), lines_due(twin, place))
    expect drawn.size == due.size

    // Points are rounded to a hundredth, and widths to a sixteenth.
    for line in due {
      expect drawn.any(
        it => (it.through - line.through).length() < 0.01
          and it.width.is_near(line.width, 1.0 / 32.0)
      )
    }
  }
}

test "the lines follow the forces with a brick partly out, after a fall, and after a rewind"
    with test_tabs {
  set_time_limit(4m)
  laid = lay_wall(138)
  tab = open_door(address: "/?door=138")
  expect_lines_of(laid, tab)

  var fallen = copy laid
  expect pull_out(edit fallen, 20, wiggles: false) is not none
  fallen.settle(600)
  expect fallen.count_in(:pit) == 3
  hold(tab, 21, 4s)
  wait(2s)
  expect_lines_of(fallen, tab)

  // The slider has 30 frames to the second.
  var partway = copy laid
  for _ in 0..120 { partway.tick(Hand(laid.bricks[20])) }
  tab.type("Time", "60")
  expect_lines_of(partway, tab)

  tab.click("Rewind")
  wait(2s)
  expect_lines_of(laid, tab)
}
