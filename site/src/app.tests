import test_tabs { BrowserTab, css, wait }
import ./player { brick_position, hold, is_stacked, open_door, point_at_brick, touch, wiggle_out }
import ./rules/laying { lay_wall }

with test_tabs

test "the page opens on a door of numbered bricks" {
  set_time_limit(2m)
  tab = open_door()
  expect tab.texts(css(".doorway .brick")) == List.filled_by(76, i => "{i + 1}")
}

// Adds up the strands that end in the sill, going by their widths alone.
fn weight_drawn_on_sill(tab: BrowserTab) -> F64 {
  var total = 0.0
  for band in 1..=20 {
    path = tab.attribute(css(".glow-doorway .core[stroke-width='{F64(band) / 16.0}']"), "d") else ""
    for strand in path.split('M') {
      if strand.cut_last(' ').1?.to_float() is some(y) and y > 1.0 {
        total += F64(band * band) / 4.0
      }
    }
  }

  total
}

test "the lines that reach the sill add up to the weight of the door" {
  set_time_limit(2m)
  weight = lay_wall(1).bricks.sum(it => it.identity.solid.mass)

  // Widths come in steps, so they give a force only roughly.
  expect weight_drawn_on_sill(open_door()).is_near(weight, weight * 0.05)
}

// In door 1, brick 38 carries nothing, and brick 2 carries 74 kg.
test "holding a loose brick draws it out, but a pinned one has to be wiggled" {
  set_time_limit(2m)
  tab = open_door()
  hold(tab, 38, 1s)
  hold(tab, 2, 2s)
  expect tab.texts(css(".stacks .brick")) == ["38"]
  expect tab.count(css(".doorway .brick")) == 75
  wiggle_out(tab, 2)
  expect tab.texts(css(".stacks .brick")) == ["38", "2"]
  expect tab.count(css(".brick")) == 76
}

test "a brick that's let go halfway stays there, and can be taken up again" {
  set_time_limit(2m)
  tab = open_door()
  hold(tab, 38, 400ms)
  wait(2s)
  expect tab.texts(css(".sticking-out .brick")) == ["38"]
  hold(tab, 38, 400ms)
  expect is_stacked(tab, 38)
}

test "pressing where there's no brick takes hold of nothing, even when dragged over one" {
  set_time_limit(2m)
  tab = open_door()
  tab.point_at(css("#door"), -65.0, -40.0)
  tab.pointer_down()
  point_at_brick(tab, 38)
  wait(1s)
  expect tab.count(css(".doorway .brick")) == 76
}

test "after a quarter of a second, a finger pulls a brick as the mouse does" {
  set_time_limit(2m)
  tab = open_door()
  touch(tab, 38, 550ms)
  wait(1s)
  expect tab.texts(css(".sticking-out .brick")) == ["38"]
}

test "a finger wiggles out a pinned brick on a phone" {
  set_time_limit(3m)
  tab = open_door()
  tab.resize(390, 800)
  (x, y) = brick_position(tab, 2)
  tab.finger_down(css("#door"), x, y)
  for turn in 0..40 {
    if is_stacked(tab, 2) { break }
    tab.finger_move(css("#door"), x + (if turn % 2 == 0 { 6.0 } else { -6.0 }), y)
    wait(150ms)
  }

  expect is_stacked(tab, 2)
}

test "each brick goes to the pallet on its own side" {
  set_time_limit(2m)
  tab = open_door()
  for number in [1, 6] { hold(tab, number, 1s) }

  // Both are 11 by about 8.4, and the stacks begin 83 from the middle and 4 above the ground.
  places = [1, 6].map(number => brick_position(tab, number))
  expect places[0].0.is_near(-88.5, 0.1) and places[1].0.is_near(88.5, 0.1)
  expect places.all(place => place.1.is_near(-8.2, 0.1))
}

test "a laden brick groans while it's held, and a loose one doesn't" {
  set_time_limit(2m)
  tab = open_door()
  point_at_brick(tab, 38)
  tab.pointer_down()
  wait(100ms)
  expect tab.count(css(".groan")) == 0
  tab.pointer_up()

  point_at_brick(tab, 2)
  tab.pointer_down()
  wait(100ms)
  expect tab.texts(css(".groan")) == ["GRRRNNK"] and tab.texts(css(".straining")) == ["2"]
  tab.pointer_up()
  expect tab.count(css(".groan")) == 0
}

test "a brick that's less laden has a softer groan" {
  set_time_limit(2m)
  (door, number, groan) = each((11, 59, "scrrr"), (1, 43, "grrnk"))
  tab = open_door(address: "/?door={door}")
  point_at_brick(tab, number)
  tab.pointer_down()
  wait(100ms)
  expect tab.texts(css(".groan")) == [groan]
}

test "the page fits a phone, with the whole door and Rewind on the first screen" {
  set_time_limit(2m)
  tab = open_door()
  tab.resize(390, 800)
  expect not tab.overflows_horizontally(css("html"))
  door = tab.bounding_box(css(".doorway"))
  expect door.x > 0.0 and door.x + door.width < 390.0 and door.width > 250.0
  expect tab.bounding_box("Rewind").y < 750.0
}

fn expect_fallen_bricks_on_stage(tab: BrowserTab) {
  stage = tab.bounding_box(css(".stage"))
  for box in tab.bounding_boxes(css(".pit .brick")) {
    expect stage.x < box.x + box.width / 2.0 < stage.x + stage.width
    expect stage.y < box.y + box.height / 2.0 < stage.y + stage.height
  }
}

test "bricks that are thrown past the pit can be seen in a window of any shape" {
  set_time_limit(8m)
  tab = open_door(address: "/?door=307")
  for number in 1..=5 { wiggle_out(tab, number) }
  wait(4s)
  numbers = tab.texts(css(".pit .brick")).filter_map(it => it.to_int())
  expect numbers.any(number => brick_position(tab, number).0.abs() > 90.0)
  for (width, height) in [
    (1280, 800), (800, 360), (1024, 768), (900, 1200), (320, 560), (390, 800),
  ] {
    tab.resize(width, height)
    expect_fallen_bricks_on_stage(tab)
  }

  // The door is large again once they're back.
  tab.type("Time", "0")
  wait(1s)
  expect tab.bounding_box(css(".doorway")).width > 250.0
}
