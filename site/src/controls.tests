import test_tabs { BrowserTab, css, wait }
import ./player { hold, is_stacked, open_door, point_at_brick, wiggle_out }

with test_tabs

fn placements(tab: BrowserTab) -> List<Text?> {
  List.filled_by(76, i => tab.attribute(css(".brick[data-number='{i + 1}']"), "transform"))
}

fn count_in_pit(tab: BrowserTab) -> Int { tab.count(css(".pit .brick")) }

// Takes out a course until one pull brings down more than ten bricks. Gives the bricks' placements
// before that pull, and how many were in the pit by then.
fn undermine(tab: BrowserTab) -> (List<Text?>, Int) {
  for number in [43, 45, 41, 44, 42] {
    (standing, fallen) = (placements(tab), count_in_pit(tab))
    wiggle_out(tab, number)
    wait(5s)
    if count_in_pit(tab) > fallen + 10 { return (standing, fallen) }
  }

  panic("the wall never let go")
}

test "Rewind puts every brick of a collapse back, and Replay brings it down again" {
  set_time_limit(5m)
  tab = open_door()
  (standing, fallen_before) = undermine(tab)
  fallen = placements(tab)
  (in_pit, stacked) = (count_in_pit(tab), tab.count(css(".stacks .brick")))
  expect tab.texts(css(".brick")).filter_map(it => it.to_int()).sorted()
    == List.filled_by(76, i => i + 1)
  expect tab.texts(css(".tally dd")) == ["{76 - stacked - in_pit}", "{stacked}", "{in_pit}"]
  expect tab.has_text(css(".news"), "let go, and {in_pit - fallen_before} bricks came down")
  expect tab.count(css(".puff")) > 0

  tab.click("Rewind")
  wait(3s)
  expect placements(tab) == standing and count_in_pit(tab) == fallen_before
  tab.click("Replay")
  wait(12s)
  expect placements(tab) == fallen
}

test "each press of Rewind takes back one pull, however fast they come" {
  set_time_limit(2m)
  tab = open_door()
  expect tab.is_disabled("Rewind") and tab.is_disabled("Replay") and tab.is_disabled("Time")
  for number in [38, 28, 75] { hold(tab, number, 1s) }
  tab.click("Rewind")
  tab.click("Rewind")
  wait(2s)
  expect tab.texts(css(".stacks .brick")) == ["38"] and tab.count(css(".doorway .brick")) == 75
  tab.click("Rewind")
  wait(2s)
  expect tab.count(css(".doorway .brick")) == 76 and tab.is_disabled("Rewind")
}

test "the slider and Pause hold a moment, and a pull from there replaces what came after" {
  set_time_limit(2m)
  tab = open_door()
  hold(tab, 38, 1s)
  tab.type("Time", "4")
  tab.click("Replay")
  wait(200ms)
  tab.click("Pause")
  wait(2s)
  expect tab.texts(css(".sticking-out .brick")) == ["38"]
  expect tab.has_text(css(".news"), "Time is paused.")
  hold(tab, 28, 1s)
  expect is_stacked(tab, 28) and not is_stacked(tab, 38) and tab.is_disabled("Replay")
}

test "a press on a brick doesn't stop a rewind halfway" {
  set_time_limit(2m)
  tab = open_door()
  hold(tab, 38, 1s)
  tab.click("Rewind")
  point_at_brick(tab, 28)
  tab.pointer_down()
  wait(2s)
  expect tab.count(css(".doorway .brick")) == 76
}
