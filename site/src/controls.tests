import test_tabs { BrowserTab, css, wait }
import ./player { hold, is_stacked, open_door, point_at_brick, wiggle_out }

with test_tabs

fn placements(tab: BrowserTab) -> List<Text?> {
  List.filled_by(76, i => tab.attribute(css(".brick[data-number='{i + 1}']"), "transform"))
}

test "Rewind puts every brick of a collapse back, and Replay brings it down again" {
  set_time_limit(4m)
  tab = open_door()
  for number in [20, 19, 18] { wiggle_out(tab, number) }
  wait(3s)
  standing = placements(tab)
  fallen_before = tab.count(css(".pit .brick"))

  wiggle_out(tab, 21)
  wait(4s)
  fallen = placements(tab)
  expect tab.count(css(".pit .brick")) > fallen_before + 10
  expect tab.texts(css(".brick")).filter_map(it => it.to_int()).sorted()
    == List.filled_by(76, i => i + 1)
  in_pit = tab.count(css(".pit .brick"))
  expect tab.texts(css(".tally dd")) == ["{72 - in_pit}", "4", "{in_pit}"]
  expect tab.has_text(css(".news"), "let go, and {in_pit - fallen_before} bricks came down")

  tab.click("Rewind")
  wait(3s)
  expect placements(tab) == standing and tab.count(css(".pit .brick")) == fallen_before
  tab.click("Replay")
  wait(10s)
  expect placements(tab) == fallen
}

test "each press of Rewind takes back one pull, however fast they come" {
  set_time_limit(2m)
  tab = open_door()
  expect tab.is_disabled("Rewind") and tab.is_disabled("Replay") and tab.is_disabled("Time")
  for number in [38, 28, 75] { hold(tab, number, 1s) }
  tab.click("Rewind")
  tab.click("Rewind")
  wait(2s)
  expect tab.texts(css(".stacks .brick")) == ["38"] and tab.count(css(".doorway .brick")) == 75
  tab.click("Rewind")
  wait(2s)
  expect tab.count(css(".doorway .brick")) == 76 and tab.is_disabled("Rewind")
}

test "the slider and Pause hold a moment, and a pull from there replaces what came after" {
  set_time_limit(2m)
  tab = open_door()
  hold(tab, 38, 1s)
  tab.type("Time", "4")
  tab.click("Replay")
  wait(200ms)
  tab.click("Pause")
  wait(2s)
  expect tab.texts(css(".sticking-out .brick")) == ["38"]
  hold(tab, 28, 1s)
  expect is_stacked(tab, 28) and not is_stacked(tab, 38) and tab.is_disabled("Replay")
}

test "a press on a brick doesn't stop a rewind halfway" {
  tab = open_door()
  hold(tab, 38, 1s)
  tab.click("Rewind")
  point_at_brick(tab, 28)
  tab.pointer_down()
  wait(2s)
  expect tab.count(css(".doorway .brick")) == 76
}
