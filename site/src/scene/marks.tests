import test_tabs { BrowserTab, css }
import ../player { choose_pot, hold, open_door, pixel, undermine }
import ../reading { points_in }

with test_tabs

// The middle of each number that's painted has to be the middle of a gap.
fn expect_a_gap_at_each_number(tab: BrowserTab) {
  ends = points_in(tab.attribute(css("#clear-of-numbers .gaps"), "d") else "")
  gaps = ends.chunks(2).map(it => (it[0] + it[1]) / 2.0)
  (door, scale) = (tab.bounding_box(css("#door")), pixel(tab))
  numbers = tab.bounding_boxes(css(":is(.numbers-doorway, .numbers-pit, .sticking-out) .stamp"))
  expect numbers.size == gaps.size
  for it in numbers {
    middle = Vector(it.x + it.width / 2.0 - door.x, it.y + it.height / 2.0 - door.y) * scale
    expect gaps.any(gap => (gap + Vector(150.0, 160.0) - middle).length() < 0.5)
  }
}

fn count_masked(tab: BrowserTab, selector: Str) -> Int {
  tab.count(css("[mask='url(#clear-of-numbers)'] > {selector}"))
}

test "outlines and the ring leave a gap at every number, in the door, in the pit and partly out" {
  set_time_limit(6m)
  tab = open_door()
  _ = undermine(tab)
  expect count_masked(tab, ".mark") == 4
  expect_a_gap_at_each_number(tab)

  // The jug's handle crosses brick 13, and its rim and its ring cross brick 18.
  choose_pot(tab, "Honey jug")
  expect count_masked(tab, ".plan") == 1
  hold(tab, 38, 300ms)
  expect tab.texts(css(".sticking-out .brick")) == ["38"] and tab.count(css(".mark")) == 0
  expect_a_gap_at_each_number(tab)
}
