import test_tabs { css, wait }
import ./player { choose_pot, hole_in_door_2, open_door_after }
import ./reading
import ./rules/samples

with test_tabs

test "a pot goes through its opening to the display, where it's named, and the next needn't wait" {
  set_time_limit(2m)
  tab = open_door_after(2, hole_in_door_2)
  expect tab.texts(css(".display")) == ["Your pots will stand here."]
  door = tab.bounding_box(css("#door"))
  titles: List<Text> = ["Oribe vase", "Jun blue lidded crock"]
  for title in titles { choose_pot(tab, title) }
  wait(100ms)
  expect tab.texts(css(".display li")) == titles and tab.bounding_box(css("#door")) == door
  expect tab.count(css(".behind")) == 2 and tab.count(css(".in-front")) == 2

  // The crock stands on the bottom shelf, and has to be lifted to the hole.
  through = samples.session_after(2, hole_in_door_2).past.shown().way_out(1) else panic("no way")
  route = tab.attribute(css(".behind + .behind"), "style") else ""
  expect through.y < -25.0 and route.contains("-13px -3px")
  expect route.contains("{through.x}px {through.y}px")

  tab.click("Rewind")
  wait(200ms)
  expect tab.texts(css(".display li")) == titles[..1] and tab.count(css(".in-front")) == 1
  wait(2s)
  expect tab.count(css(".behind, .in-front, .awaited")) == 0
}

test "a phone shows the newest pot on its first screen, however many are out" {
  set_time_limit(2m)
  tab = open_door_after(2, hole_in_door_2)
  (width, height) = each((390, 800), (800, 360))
  tab.resize(width, height)
  for title in reading.ready_pots(tab) { choose_pot(tab, title) }
  wait(2s)
  newest = tab.bounding_box(css(".display li:nth-child(7)"))
  expect newest.x + newest.width <= F64(width) and 0.0 < newest.y < F64(height) - newest.height
  expect not tab.overflows_horizontally(css("html"))
}
