import test_tabs { BrowserTab, css, wait }
import ../player { hold, is_stacked, open_door }
import ../reading { colors, count_in_pit, outlines, points_in }
import ../rules/laying { lay_wall }

with test_tabs

test "each number is drawn with that brick's own outline, and in a color of its own" {
  set_time_limit(2m)
  tab = open_door()
  drawn = outlines(tab).map(path => points_in(path))
  laid = lay_wall(1)
  expect drawn.size == laid.bricks.size
  for i, it in laid.bricks {
    corners = it.identity.solid.outline.corners
    expect drawn[i].size == corners.size
    for j, corner in corners { expect (drawn[i][j] - corner).length() < 0.01 }
  }

  // There are 1,287 colors, so a few of the 76 bricks may share one.
  expect Set.of(colors(tab)).size > 70
}

fn looks(tab: BrowserTab) -> List<Text> {
  // Only a brick that's on its way out is drawn larger.
  expect tab.count(css(".brick[transform*='scale']")) == tab.count(css(".sticking-out .brick"))
  for number in 1..=74 {
    expect tab.texts(css(".brick[data-number='{number}']")) == ["{number}"]
  }

  outlines(tab) + colors(tab) + reading.specks(tab)
}

test "a brick looks the same in the door, partly out, in the pit, on a stack and after a rewind" {
  set_time_limit(5m)
  tab = open_door(address: "/?door=138")
  as_laid = looks(tab)

  hold(tab, 21, 1s)
  expect tab.texts(css(".sticking-out .brick")) == ["21"]
  expect looks(tab) == as_laid

  hold(tab, 21, 3s)
  wait(2s)
  expect is_stacked(tab, 21) and count_in_pit(tab) == 3
  expect looks(tab) == as_laid

  fallen = tab.texts(css(".pit .brick"))[0].to_int() else panic("it has no number")
  hold(tab, fallen, 3s)
  expect is_stacked(tab, fallen)
  expect looks(tab) == as_laid

  for _ in 0..3 { tab.click("Rewind") }
  wait(3s)
  expect tab.count(css(".doorway .brick")) == 74
  expect looks(tab) == as_laid
}

// What comes later in the picture is painted on top.
fn over_lines_of(place: Str) -> Text { css(".glow-{place} ~ * .number") }

test "the brightest lines don't cover the numbers of the bricks that they run through" {
  set_time_limit(2m)
  on_top = open_door().texts(over_lines_of("doorway"))
  expect on_top.has("2") and on_top.has("31") and on_top.has("37")
}

// Each of these bricks has its own number in its middle, and over the lines of that place.
fn expect_numbers_on_top(tab: BrowserTab, group: Str, place: Str) {
  (numbers, boxes) = (tab.texts(over_lines_of(place)), tab.bounding_boxes(over_lines_of(place)))
  faces = tab.bounding_boxes(css(".{group} .brick .number"))
  for i, number in tab.texts(css(".{group} .brick")) {
    found = numbers.find_last_where(it => it == number) else panic("a line can cover {number}")
    expect boxes[found].x.is_near(faces[i].x, 0.5) and boxes[found].y.is_near(faces[i].y, 0.5)
  }
}

test "every number is over the lines, in the door, in the pit, partly out and on a stack" {
  set_time_limit(3m)
  tab = open_door(address: "/?door=138")
  hold(tab, 21, 4s)
  hold(tab, 74, 200ms)
  wait(3s)
  for group in ["doorway", "stacks"] { expect_numbers_on_top(tab, group, "doorway") }
  for group in ["pit", "sticking-out"] { expect_numbers_on_top(tab, group, "pit") }
}

fn ashen(tab: BrowserTab) -> List<Text> { tab.texts(css(".brick:has(.ash)")).sorted() }

test "a fallen brick is pale with ash until it's stacked or put back, and no other is" {
  set_time_limit(3m)
  tab = open_door(address: "/?door=138")
  hold(tab, 21, 4s)
  wait(2s)
  fallen = tab.texts(css(".pit .brick")).sorted()
  expect fallen.size == 3 and ashen(tab) == fallen

  first = fallen[0].to_int() else panic("it has no number")
  hold(tab, first, 200ms)
  expect tab.count(css(".sticking-out .brick")) == 1 and ashen(tab) == fallen
  hold(tab, first, 3s)
  expect is_stacked(tab, first) and ashen(tab) == fallen[1..]
  tab.type("Time", "0")
  expect ashen(tab) == []
}
