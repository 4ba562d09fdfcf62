// The news, as it's laid out on the page.
import test_tabs { BoundingBox, BrowserTab, css, open_blank_tab, wait }
import ./player { brick_position, open_door_after, visit, wiggle_out }
import ./reading { box_on_page }
import ./rules/samples { down_to, small_hole_in_door_2 }

with test_tabs

fn open_door_2_by_touch(width: Int, height: Int) -> BrowserTab {
  tab = open_blank_tab()
  tab.add_touch_screen()
  tab.resize(width, height)
  visit(tab, 2)
  tab
}

// The first line shows as the news comes, and the last one does once it has been scrolled.
fn expect_to_read_it_all(tab: BrowserTab) {
  box = tab.bounding_box(css(".news"))
  expect tab.bounding_box(css(".news span")).y > box.y - 2.0
  tab.scroll_by(css(".news"), 0.0, 1000.0)
  wait(500ms)
  words = tab.bounding_box(css(".news span"))
  expect words.y + words.height < box.y + box.height + 2.0 and words.width <= box.width
}

test "news of five pots leaves the picture as it was, on a small phone on its side" {
  set_time_limit(4m)
  (width, height) = each((640, 360), (667, 375))
  tab = open_door_2_by_touch(width, height)
  untouched = box_on_page(tab, "#door")
  for number in small_hole_in_door_2 {
    wiggle_out(tab, number)
    wait(2s)
  }

  tab.tap("Take pots for me")
  expect tab.has_text(
    css(".news"),
    "Porcelain bowl, Celadon beaker, Cobalt jug, Oribe vase and Tenmoku bottle",
  )
  expect box_on_page(tab, "#door") == untouched
  expect_to_read_it_all(tab)
}

test "the picture holds still on an upright tablet, between pulls and under a finger" {
  set_time_limit(3m)
  tab = open_door_2_by_touch(834, 1194)
  untouched = box_on_page(tab, "#door")
  for number in [38, 34, 28] {
    wiggle_out(tab, number)
    wait(2s)
    expect box_on_page(tab, "#door") == untouched
  }

  (x, y) = brick_position(tab, 50)
  tab.finger_down(css("#door"), x, y)
  expect box_on_page(tab, "#door") == untouched
  tab.finger_up()
  expect box_on_page(tab, "#door") == untouched
}

// These lie on both sides of each size at which the layout changes.
const widths = [320, 575, 576, 640, 831, 832, 1023, 1024, 1152, 1920]
const heights = [320, 511, 512, 1194]

test "in any window, the picture has one size and place whatever the news says, which can be read" {
  set_time_limit(8m)
  tab = open_door_after(1, down_to(76, 18))
  tab.click("Take pots for me")
  wait(2s)
  tab.click("Close the result")

  // The news is short after one pull, and grows with each pot from the 60th moment on.
  var pictures = Map<(Int, Int), BoundingBox>()
  for moment in [0, 1, 59, 60, 61, 63, 66, 70] {
    tab.type("Time", "{moment}")
    for width in widths {
      for height in heights {
        tab.resize(width, height)
        now = box_on_page(tab, "#door")
        expect (width, height, now) == (width, height, pictures.get_or_insert((width, height), now))
      }
    }

    tab.resize(640, 360)
    expect_to_read_it_all(tab)
  }
}
