import test_tabs { BrowserTab, css }
import ../player { choose_pot, hold, open_door, pixel, undermine }
import ../reading { points_in }

with test_tabs

// The numbers that aren't in the middle of a gap.
fn without_gaps(tab: BrowserTab) -> List<Text> {
  path = tab.attribute(css("#clear-of-numbers path"), "d") else ""
  gaps = path.split('M').list()[2..].map(it => points_in(it.cut('m').0)[0] + Vector(150.0, 160.0))
  (door, scale) = (tab.bounding_box(css("#door")), pixel(tab))
  on_top = css(":is(.numbers-doorway, .numbers-pit, .sticking-out) .number")
  numbers = tab.texts(on_top)
  var missed = List<Text>()
  for i, it in tab.bounding_boxes(on_top) {
    middle = Vector(it.x + it.width / 2.0 - door.x, it.y + it.height / 2.0 - door.y) * scale
    if gaps.all(gap => (gap - middle).length() >= 0.5) { missed.push(numbers[i]) }
  }

  missed
}

fn count_clipped(tab: BrowserTab, selector: Str) -> Int {
  tab.count(css("[clip-path='url(#clear-of-numbers)'] > {selector}"))
}

test "outlines and the ring leave a gap at every number, in the door, in the pit and partly out" {
  set_time_limit(6m)
  tab = open_door()
  _ = undermine(tab)

  // The number on brick 6 is right behind the one on brick 68, which has fallen.
  expect count_clipped(tab, ".mark") == 4
  expect without_gaps(tab) == ["6"]

  // The jug's handle crosses brick 13, and its rim and its ring cross brick 18.
  choose_pot(tab, "Honey jug")
  expect count_clipped(tab, ".plan") == 1
  hold(tab, 38, 300ms)
  expect tab.texts(css(".sticking-out .brick")) == ["38"] and tab.count(css(".mark")) == 0
  expect without_gaps(tab) == ["6"]
}
