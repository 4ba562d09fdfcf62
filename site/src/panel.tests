import test_tabs { css, open_tab, wait }
import ./player { brick_position, hold, open_door, point_at_brick, wiggle_out }
import ./reading { tally }
import ./rules/pots

with test_tabs

test "the tally and the news follow a pull, and a rewind" {
  set_time_limit(2m)
  tab = open_door()
  hold(tab, 38, 1s)
  expect tally(tab) == "75 1 0"
  expect tab.texts(css(".news")) == ["1 brick out, and none has fallen."]
  tab.click("Rewind")
  wait(1s)
  expect tally(tab) == "76 0 0"
}

test "the gauge reads the brick that's pointed at" {
  set_time_limit(2m)
  tab = open_door()
  expect tab.count(css(".gauge")) == 0

  // This top brick is 22.5 by 8.45, so it weighs 3.8 kg, and 0.7 of that is 2.66.
  point_at_brick(tab, 75)
  expect tab.texts(css(".gauge p"))
    == ["Brick 75 Slides freely", "Carries 0.0 kg, and takes 2.7 kg to pull"]

  // This one has 74 kg on its top and 78 under it, and 0.7 of 152 is 106.
  point_at_brick(tab, 2)
  expect tab.texts(css(".gauge p"))
    == ["Brick 2 Pinned: wiggle it", "Carries 74 kg, and takes 106 kg to pull"]
  (outline, brick) =
    (tab.bounding_box(css(".feel-pinned .highlight")), tab.bounding_box(css("[data-number='2']")))
  expect outline.x.is_near(brick.x, 2.0) and outline.y.is_near(brick.y, 2.0)

  tab.hover(css("h1"))
  expect tab.count(css(".gauge")) == 0
}

test "the pot behind a hole is named, and the others stay hidden" {
  set_time_limit(2m)
  tab = open_door()
  expect tab.texts(css(".pot-count")) == ["0 of 12"] and tab.count(css(".pots .seen")) == 0

  // These cover the right end of the top shelf, whose pot is the last to be loaded.
  for number in [76, 73, 68, 63] { wiggle_out(tab, number) }
  expect tab.texts(css(".pot-count")) == ["1 of 12"]
  expect tab.texts(css(".pots .seen")) == [pots.load_kiln(1)[11].title()]
  expect tab.count(css(".pots .seen:nth-child(4)")) == 1
}

test "New door lays another wall with no past, and its address brings the same one back" {
  set_time_limit(2m)
  tab = open_door()
  first_place = brick_position(tab, 40)
  hold(tab, 38, 1s)
  tab.click("Rewind")
  tab.click("New door")
  wait(200ms)
  second_place = brick_position(tab, 40)
  expect second_place != first_place
  expect tab.count(css(".stacks .brick")) == 0 and tab.is_disabled("Rewind")
  expect tab.texts(css(".door")) == [tab.address().replace("/?door=", "No. ")]
  tab.reload()
  expect brick_position(tab, 40) == second_place
  tab.back()
  expect brick_position(tab, 40) == first_place
}

test "an address that names no real door gives the first" {
  set_time_limit(2m)
  tab = open_tab("/?door={each("kiln", "-4", "99999999999999999999")}")
  expect tab.texts(css(".door")) == ["No. 1"]
}

test "the doors go from 1 to 9999, and a number just past either end gives the first" {
  set_time_limit(2m)
  (asked, given) = each((9999, 9999), (10_000, 1), (0, 1))
  expect open_tab("/?door={asked}").texts(css(".door")) == ["No. {given}"]
}

test "sound starts off, and bricks still come out with it on" {
  set_time_limit(2m)
  tab = open_door()
  expect tab.attribute("Sound", "aria-pressed") == "false"
  tab.click("Sound")
  expect tab.attribute("Sound", "aria-pressed") == "true"
  hold(tab, 38, 1s)
  expect tab.texts(css(".stacks .brick")) == ["38"]
}
