// The news, as it's laid out on the page.
import test_tabs { BoundingBox, BrowserTab, css, open_blank_tab, wait }
import ./player { brick_position, hole_in_door_2, wiggle_out }

with test_tabs

fn open_door_2_by_touch(width: Int, height: Int) -> BrowserTab {
  tab = open_blank_tab()
  tab.add_touch_screen()
  tab.resize(width, height)
  tab.visit("/?door=2")
  tab.set_frame_rate(20)
  tab
}

// The picture's box, measured from the corner of the page and not of the window.
fn picture(tab: BrowserTab) -> BoundingBox {
  box = tab.bounding_box(css("#door"))
  BoundingBox { ..box, y: box.y - tab.bounding_box(css("main")).y }
}

test "news of five pots leaves the picture as it was, on a small phone on its side" {
  set_time_limit(4m)
  (width, height) = each((640, 360), (667, 375))
  tab = open_door_2_by_touch(width, height)
  untouched = picture(tab)
  for number in hole_in_door_2[..6] {
    wiggle_out(tab, number)
    wait(2s)
  }

  tab.tap("Take pots for me")
  expect tab.has_text(
    css(".news"),
    "Porcelain bowl, Celadon beaker, Cobalt jug, Oribe vase and Tenmoku bottle",
  )
  expect picture(tab) == untouched
}

test "the picture holds still on an upright tablet, between pulls and under a finger" {
  set_time_limit(3m)
  tab = open_door_2_by_touch(834, 1194)
  untouched = picture(tab)
  for number in [38, 34, 28] {
    wiggle_out(tab, number)
    wait(2s)
    expect picture(tab) == untouched
  }

  (x, y) = brick_position(tab, 50)
  tab.finger_down(css("#door"), x, y)
  expect picture(tab) == untouched
  tab.finger_up()
  expect picture(tab) == untouched
}
