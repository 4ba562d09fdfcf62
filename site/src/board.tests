import test_tabs { BrowserTab, css, wait }
import ./player { choose_pot, open_door_after }
import ./reading
import ./rules/samples { large_hole_in_door_2 }

with test_tabs

test "a pot goes through its opening to the board, where it's named, and the next needn't wait" {
  set_time_limit(2m)
  tab = open_door_after(2, large_hole_in_door_2)
  expect tab.texts(css(".board")) == ["Your pots will stand here."]
  door = tab.bounding_box(css("#door"))
  titles: List<Text> = ["Oribe vase", "Jun blue lidded crock"]
  for title in titles { choose_pot(tab, title) }
  wait(100ms)
  expect tab.texts(css(".board li")) == titles and tab.bounding_box(css("#door")) == door
  expect tab.count(css(".behind")) == 2 and tab.count(css(".in-front")) == 2

  // The crock stands on the bottom shelf, and has to be lifted to the hole.
  through =
    samples.session_after(2, large_hole_in_door_2).past.shown().way_out(1) else panic("no way")
  route = tab.attribute(css(".behind + .behind"), "style") else ""
  expect through.y < -25.0 and route.contains("-13px -3px")
  expect route.contains("{through.x}px {through.y}px")

  tab.click("Rewind")
  wait(200ms)
  expect tab.texts(css(".board li")) == titles[..1] and tab.count(css(".in-front")) == 1
  wait(2s)
  expect tab.count(css(".behind, .in-front, .awaited")) == 0
}

test "a phone shows the newest pot on its first screen, however many are out" {
  set_time_limit(2m)
  tab = open_door_after(2, large_hole_in_door_2)
  (width, height) = each((390, 800), (800, 360))
  tab.resize(width, height)
  for title in reading.marked_pots(tab) { choose_pot(tab, title) }
  wait(2s)
  newest = tab.bounding_box(css(".board li:nth-child(7)"))
  expect newest.x + newest.width <= F64(width) and 0.0 < newest.y < F64(height) - newest.height
  expect not tab.overflows_horizontally(css("html"))
}

// Where the foot of each pot that's on its way is bound for.
fn destinations(tab: BrowserTab) -> List<Vector> {
  List.filled_by(tab.count(css(".in-front")), i => {
    style = tab.attribute(css("main > .in-front:nth-of-type({i + 1})"), "style") else ""
    to = style.cut_text("--to:").1 else panic("it has nowhere to go")
    reading.points_in(to.cut(';').0.replace("px", ""))[0]
  })
}

test "pots that are taken together each go to their own place, or to the board's end if that's hidden" {
  set_time_limit(3m)
  tab = open_door_after(2, large_hole_in_door_2)
  (width, height) = each((1280, 800), (390, 800), (800, 390))
  tab.resize(width, height)
  tab.click("Take pots for me")
  wait(100ms)
  (top, board) = (tab.bounding_box(css("main")).y, tab.bounding_box(css("#board")))
  (places, bound_for) = (tab.bounding_boxes(css(".board li")), destinations(tab))
  expect bound_for.size == 7 and tab.count(css(".behind")) == 7
  for i, foot in bound_for {
    is_hidden = places[i].x < board.x or places[i].y < board.y
    goal = if is_hidden { board } else { places[i] }
    expect goal.x < foot.x < goal.x + goal.width and goal.y < foot.y + top < goal.y + goal.height
  }
}
