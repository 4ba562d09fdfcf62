// In door 1, brick 38 is loose, and brick 2 is pinned.
import test_tabs { css, wait }
import ./player { hold, is_stacked, open_door, touch, undermine, wiggle_out }
import ./reading { placements }

with test_tabs

test "a finger's tap only reads a brick's load, and a longer hold pulls it" {
  set_time_limit(2m)
  tab = open_door()
  touch(tab, 38, 120ms, slip: 3.0)
  wait(1s)
  expect tab.texts(css(".gauge b, .gauge strong")) == ["Brick 38", "Slides freely"]
  expect tab.count(css(".sticking-out .brick")) == 0 and tab.is_disabled("Rewind")
  touch(tab, 38, 2s)
  expect is_stacked(tab, 38)
}

test "tapping or holding a pinned brick adds no step to Rewind" {
  set_time_limit(2m)
  tab = open_door()
  hold(tab, 38, 1s)
  for _ in 0..2 { touch(tab, 2, 120ms) }
  hold(tab, 2, 1s)
  tab.press("space")
  wait(1s)
  expect tab.texts(css(".straining")) == ["2"]
  tab.press("space")
  tab.click("Rewind")
  wait(3s)
  expect tab.count(css(".doorway .brick")) == 76 and tab.is_disabled("Rewind")
}

test "a look leaves a rewound collapse for Replay, and a wiggle forgets it" {
  set_time_limit(5m)
  tab = open_door()
  _ = undermine(tab)
  fallen = placements(tab)
  tab.click("Rewind")
  wait(3s)
  touch(tab, 2, 120ms)
  touch(tab, 2, 1s)
  expect tab.is_enabled("Replay")
  tab.click("Replay")
  wait(12s)
  expect placements(tab) == fallen

  tab.click("Rewind")
  wait(3s)
  wiggle_out(tab, 2)
  expect tab.is_disabled("Replay")
}
