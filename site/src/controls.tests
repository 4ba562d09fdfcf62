import test_tabs { css, wait }
import ./player {
  brick_position, hold, is_stacked, open_door, point_at_brick, start_a_fall, undermine,
}
import ./reading { count_in_pit, placements, tally }

with test_tabs

test "Rewind puts every brick of a collapse back, and Replay brings it down again" {
  set_time_limit(5m)
  tab = open_door()
  (standing, fallen_before) = undermine(tab)
  fallen = placements(tab)
  (in_pit, stacked) = (count_in_pit(tab), tab.count(css(".stacks .brick")))
  expect tab.texts(css(".brick")).filter_map(it => it.to_int()).sorted()
    == List.filled_by(76, i => i + 1)
  expect tally(tab) == "{76 - stacked - in_pit} {stacked} {in_pit}"
  expect tab.has_text(css(".news"), "let go, and {in_pit - fallen_before} bricks came down")
  expect tab.count(css(".puff")) > 0

  tab.click("Rewind")
  wait(3s)
  expect placements(tab) == standing and count_in_pit(tab) == fallen_before
  tab.click("Replay")
  wait(12s)
  expect placements(tab) == fallen
}

test "each press of Rewind takes back one pull, however fast they come" {
  set_time_limit(2m)
  tab = open_door()
  expect tab.is_disabled("Rewind") and tab.is_disabled("Replay") and tab.is_disabled("Time")
  for number in [38, 28, 75] { hold(tab, number, 1s) }
  tab.click("Rewind")
  tab.click("Rewind")
  wait(2s)
  expect tab.texts(css(".stacks .brick")) == ["38"] and tab.count(css(".doorway .brick")) == 75
  tab.click("Rewind")
  wait(2s)
  expect tab.count(css(".doorway .brick")) == 76 and tab.is_disabled("Rewind")
}

test "the slider and Pause hold a moment, and a pull from there replaces what came after" {
  set_time_limit(2m)
  tab = open_door()
  hold(tab, 38, 1s)
  tab.type("Time", "4")
  tab.click("Replay")
  wait(200ms)
  tab.click("Pause")
  wait(2s)
  expect tab.texts(css(".sticking-out .brick")) == ["38"]
  expect tab.has_text(css(".news"), "Time is paused.")
  hold(tab, 28, 1s)
  expect is_stacked(tab, 28) and not is_stacked(tab, 38) and tab.is_disabled("Replay")
}

test "a press on a brick doesn't stop a rewind halfway" {
  set_time_limit(2m)
  tab = open_door()
  hold(tab, 38, 1s)
  tab.click("Rewind")
  point_at_brick(tab, 28)
  tab.pointer_down()
  wait(2s)
  expect tab.count(css(".doorway .brick")) == 76
}

test "Rewind while bricks are in the air puts them back, and Replay lets them finish falling" {
  set_time_limit(3m)
  twin = open_door(address: "/?door=138", browser: "twin")
  standing = placements(twin)
  start_a_fall(twin)
  wait(3s)
  landed = placements(twin)
  twin.close()

  tab = open_door(address: "/?door=138")
  start_a_fall(tab)
  tab.click("Rewind")
  wait(3s)
  expect placements(tab) == standing and tally(tab) == "74 0 0"
  tab.click("Replay")
  wait(7s)
  expect placements(tab) == landed and tally(tab) == "70 1 3"
}

type Grasp = mouse | finger | keys

test "each way of taking hold saves its moment, even in the middle of a fall" {
  set_time_limit(3m)
  tab = open_door(address: "/?door=138")
  start_a_fall(tab)
  in_the_air = placements(tab)
  (x, y) = brick_position(tab, 74)
  match each(Grasp.all) {
    :mouse => {
      tab.point_at(css("#door"), x, y)
      tab.pointer_down()
    }
    :finger => {
      tab.finger_down(css("#door"), x, y)
      tab.finger_move(css("#door"), x + 3.0, y)
    }
    :keys => for key in ["up", "enter"] { tab.press_in(css("#door"), key) }
  }

  expect tab.count(css(".holding")) == 1
  wait(1s)
  expect placements(tab) != in_the_air
  tab.press_in(css("#door"), "r")
  wait(2s)
  expect placements(tab) == in_the_air and tab.has_text(css(".news"), "Time is paused.")
}

test "Rewind still goes back through every pull once the oldest frames have been dropped" {
  set_time_limit(5m)
  tab = open_door()
  var before = List<List<Text>>()

  for number in [38, 28] {
    before.push(placements(tab))
    hold(tab, number, 1s)
  }

  // Brick 2 is still pinned after one wiggle, so time goes on for as long as it's held.
  before.push(placements(tab))
  point_at_brick(tab, 2)
  tab.pointer_down()
  tab.press("right")
  wait(22s)
  tab.pointer_up()

  // That leaves 600 frames and the three checkpoints, which are counted from 0.
  expect tab.attribute("Time", "max") == "602"
  for checkpoint, standing in reverse before {
    tab.click("Rewind")
    wait(3s)
    expect placements(tab) == standing and tab.value("Time") == "{checkpoint}"
  }
}
