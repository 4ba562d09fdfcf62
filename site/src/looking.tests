// In door 1, brick 38 is loose, and brick 2 is pinned.
import test_tabs { BrowserTab, css, wait }
import ./player {
  brick_position, hold, is_stacked, open_door, pixel, point_at_brick, touch, undermine, wiggle_out,
}
import ./reading { placements }

with test_tabs

test "a finger's tap only reads a brick's load, and a longer hold pulls it" {
  set_time_limit(2m)
  tab = open_door()
  touch(tab, 38, 120ms, slip: 3.0)
  wait(1s)
  expect tab.texts(css(".gauge b, .gauge strong")) == ["Brick 38", "Slides freely"]
  expect tab.count(css(".sticking-out .brick")) == 0 and tab.is_disabled("Rewind")
  touch(tab, 38, 2s)
  expect is_stacked(tab, 38)
}

test "tapping or holding a pinned brick adds no step to Rewind" {
  set_time_limit(2m)
  tab = open_door()
  hold(tab, 38, 1s)
  for _ in 0..2 { touch(tab, 2, 120ms) }
  hold(tab, 2, 1s)
  tab.press("space")
  wait(1s)
  expect tab.texts(css(".straining")) == ["2"]
  tab.press("space")
  tab.click("Rewind")
  wait(3s)
  expect tab.count(css(".doorway .brick")) == 76 and tab.is_disabled("Rewind")
}

test "a look leaves a rewound collapse for Replay, and a wiggle forgets it" {
  set_time_limit(5m)
  tab = open_door()
  _ = undermine(tab)
  fallen = placements(tab)
  tab.click("Rewind")
  wait(3s)
  touch(tab, 2, 120ms)
  touch(tab, 2, 1s)
  expect tab.is_enabled("Replay")
  tab.click("Replay")
  wait(12s)
  expect placements(tab) == fallen

  tab.click("Rewind")
  wait(3s)
  wiggle_out(tab, 2)
  expect tab.is_disabled("Replay")
}

type Way = tap_loose | tap_pinned | slipping_finger | slipping_mouse | space

fn look(tab: BrowserTab, way: Way) {
  match way {
    :tap_loose => touch(tab, 75, 250ms, slip: -3.9)
    :tap_pinned => touch(tab, 2, 0s)
    :slipping_finger => touch(tab, 2, 600ms, slip: 3.9)
    :slipping_mouse => {
      (x, y) = brick_position(tab, 2)
      tab.point_at(css("#door"), x, y)
      tab.pointer_down()
      for slip in [3.9, -3.9, 3.9] {
        tab.point_at(css("#door"), x + slip * pixel(tab), y)
        wait(100ms)
      }

      tab.pointer_up()
    }
    :space => for _ in 0..2 {
      tab.press_in(css("#door"), "space")
      wait(300ms)
    }
  }
}

fn wall_and_past(tab: BrowserTab) -> List<Text> {
  placements(tab)
    + tab.texts(css(".news"))
    + [tab.value("Time"), tab.attribute("Time", "max") else ""]
}

type When = untouched | after_a_pull | rewound | paused

test "no way of looking changes the wall or its past, at any kind of moment" {
  set_time_limit(4m)
  tab = open_door()
  when = each(When.all)
  if when != :untouched {
    hold(tab, 38, 1s)
    wait(3s)
  }

  if when == :rewound { tab.click("Rewind") }
  if when == :paused { tab.type("Time", "10") }
  wait(3s)
  before = wall_and_past(tab)
  for way in Way.all {
    look(tab, way)
    wait(500ms)
    expect wall_and_past(tab) == before
  }
}

test "a move of over four pixels is a wiggle, and pulls even in a tap or on a pinned brick" {
  set_time_limit(2m)
  tab = open_door()
  number = each(38, 2)
  touch(tab, number, 200ms, slip: each(-4.5, 4.5))
  expect tab.texts(css(".sticking-out .brick")) == ["{number}"]
  tab.click("Rewind")
  wait(1s)
  expect tab.count(css(".sticking-out .brick")) == 0 and tab.is_disabled("Rewind")
}

test "a tap's quarter of a second starts afresh with the next tap" {
  set_time_limit(2m)
  tab = open_door()
  for _ in 0..3 { touch(tab, 38, 200ms) }
  wait(1s)
  expect tab.is_disabled("Rewind")
}

test "Replay plays on under a tap, and under a hand on a pinned brick" {
  set_time_limit(2m)
  tab = open_door()
  hold(tab, 38, 1s)
  wait(3s)
  pulled = wall_and_past(tab)
  tab.type("Time", "0")
  tab.click("Replay")
  touch(tab, 75, 120ms)
  point_at_brick(tab, 2)
  tab.pointer_down()
  wait(4s)
  expect wall_and_past(tab) == pulled
}

test "a pinned brick that's held still comes out once a collapse has taken its load away" {
  set_time_limit(5m)
  tab = open_door()
  for number in [43, 45, 41] {
    wiggle_out(tab, number)
    wait(5s)
  }

  wiggle_out(tab, 44)
  point_at_brick(tab, 37)
  tab.pointer_down()
  expect tab.texts(css(".gauge strong")) == ["Pinned: wiggle it"]
  wait(6s)
  expect is_stacked(tab, 37)
}
