import test_tabs { BrowserTab, css, wait }
import ./player { choose_pot, open_door, open_door_after, take_every_pot, wiggle_out }
import ./reading { placements, pot_tally, marked_pots }
import ./rules/samples { down_to }

with test_tabs

test "the ending shows every pot, with Rewind and New door on the first screen of any window" {
  set_time_limit(4m)
  tab = open_door_after(1, down_to(76, 18))
  titles = marked_pots(tab)
  expect titles.size == 12 and tab.count(css(".ending")) == 0
  take_every_pot(tab)
  expect tab.texts(css(".ending h2, .ending .result"))
    == ["Every pot is out whole", "12 pots with 59 bricks"]
  expect tab.texts(css(".ending li")) == titles
  expect tab.has_text(css(".news"), "The door is finished: 12 pots with 59 bricks.")
  for (width, height) in [(800, 360), (320, 560), (390, 800), (1280, 800)] {
    tab.resize(width, height)
    for box in tab.bounding_boxes(css(".ending button")) {
      expect 0.0 <= box.y <= F64(height) - box.height and 0.0 <= box.x <= F64(width) - box.width
    }
  }

  tab.click(css(".ending button", text: "Rewind"))
  wait(1s)
  expect tab.count(css(".ending")) == 0 and pot_tally(tab) == "11 0 1"

  // It waits for the last pot to arrive.
  choose_pot(tab, titles[11])
  wait(1s)
  expect tab.count(css(".ending")) == 0
  wait(1s)
  tab.click(css(".ending button", text: "New door"))
  expect tab.count(css(".ending")) == 0 and pot_tally(tab) == "0 0 12"
}

test "a door whose pots all broke has an ending too, and a later pull closes it and changes no result" {
  set_time_limit(4m)
  tab = open_door_after(307, [1, 2, 3, 4, 5])
  expect tab.texts(css(".ending h2, .ending .result"))
    == ["Nothing but shards", "0 pots with 5 bricks, and 12 broken"]
  if each(true, false) { tab.click("Close the result") }
  wiggle_out(tab, 57)
  wait(4s)
  expect tab.count(css(".ending")) == 0 and tab.texts(css(".tally dd"))[1] == "6"
  expect tab.texts(css(".results dd")) == ["0 pots with 5 bricks", "0 pots with 5 bricks"]
}

test "a door that ends with some pots out and the rest broken shows those that are out" {
  set_time_limit(8m)
  tab = open_door(address: "/?door=8100")
  tab.click("Take pots for me")
  for number in 1..=5 {
    wiggle_out(tab, number)
    wait(20s)
  }

  expect tab.texts(css(".ending h2, .ending p")) == [
    "The kiln is unloaded",
    "2 pots with 5 bricks, and 10 broken",
    "Your best at door 8100 is 2 pots with 5 bricks.",
  ]
  expect tab.texts(css(".ending li")) == ["Celadon goblet", "Oxblood beaker"]
}

test "the card says that a best couldn't be saved, until it has been" {
  set_time_limit(4m)
  tab = open_door_after(1, down_to(76, 19))
  tab.set_storage_full(true)
  tab.click("Take pots for me")
  wait(2s)
  lines: List<Text> = ["12 pots with 58 bricks", "Your best at door 1 is 12 pots with 58 bricks."]
  expect tab.texts(css(".ending p")) == lines + ["Your best result couldn't be saved."]
  tab.set_storage_full(false)
  wait(3s)
  expect tab.texts(css(".ending p")) == lines
}

test "the card makes way for a Rewind that takes back only a later pull" {
  set_time_limit(4m)
  tab = open_door_after(307, [1, 2, 3, 4, 5, 57])
  tab.click(css(".ending button", text: "Rewind"))
  wait(3s)
  expect tab.count(css(".ending")) == 0 and tab.texts(css(".tally dd"))[1] == "5"
}

fn finish_door_1() -> BrowserTab {
  tab = open_door_after(1, down_to(76, 19))
  tab.click("Take pots for me")
  wait(2s)
  tab
}

// Clicks or taps a point of the window, whatever is there, and lets the page draw a frame or two.
fn press_at(tab: BrowserTab, point: (F64, F64), is_finger: Bool = false) {
  page = tab.bounding_box(css("main"))
  (x, y) = (point.0 - page.x, point.1 - page.y)
  if is_finger {
    tab.finger_down(css("main"), x, y)
    tab.finger_up()
  } else {
    tab.point_at(css("main"), x, y)
    tab.pointer_down()
    tab.pointer_up()
  }

  wait(100ms)
}

fn middle_of(tab: BrowserTab, button: Str) -> (F64, F64) {
  box = tab.bounding_box(css(".ending button", text: button))
  (box.x + box.width / 2.0, box.y + box.height / 2.0)
}

test "a second press on the card's Rewind leaves the last pot back, and a press elsewhere works" {
  set_time_limit(8m)
  tab = finish_door_1()
  standing = placements(tab)
  for (gap, is_finger, turns_off) in [
    (150ms, false, false),
    (500ms, true, false),
    (1s, false, false),
    (500ms, false, true),
  ] {
    if turns_off { tab.click("Take pots for me") }
    spot = middle_of(tab, "Rewind")
    press_at(tab, spot, is_finger: is_finger)
    wait(gap - 100ms)
    press_at(tab, spot, is_finger: is_finger)
    wait(5s)
    expect pot_tally(tab) == "11 0 1" and marked_pots(tab) == ["Shino gourd flask"]
    expect placements(tab) == standing and tab.count(css(".sticking-out .brick")) == 0
    expect tab.is_enabled("Replay")
    tab.click("Replay")
    wait(1s)
  }

  press_at(tab, middle_of(tab, "Rewind"))
  wiggle_out(tab, 18)
}

test "a double click on the card's New door pulls at no door, so the kept ones stay" {
  set_time_limit(8m)
  for (door, numbers) in [(2, [38, 34, 28].list()), (3, [70].list())] {
    other = open_door(address: "/?door={door}")
    for number in numbers { wiggle_out(other, number) }
    wait(2s)
    other.close()
  }

  tab = finish_door_1()
  spot = middle_of(tab, "New door")
  press_at(tab, spot)
  tab.pointer_down()
  expect tab.count(css(".holding")) == 0
  wait(100ms)
  tab.pointer_up()
  expect tab.address() != "/?door=1" and tab.is_disabled("Rewind")
  for (door, stacked) in [(2, 3), (3, 1)] {
    tab.visit("/?door={door}")
    expect tab.count(css(".stacks .brick")) == stacked
  }
}

fn shown(tab: BrowserTab) -> List<Text> {
  tab.texts(css(".tally, .pots, .controls, .note, .door")) + [tab.value("Time")]
}

// On a phone on its side, the card lies over the controls too.
test "presses anywhere on a card's button that has gone do nothing, until they stop for 1.5 s" {
  set_time_limit(8m)
  tab = finish_door_1()
  for (width, height) in [(1280, 800), (800, 360), (390, 800)] {
    tab.resize(width, height)
    for button in 0..3 {
      wait(1s)
      box = tab.bounding_boxes(css(".ending button"))[button]
      spots = [(0.5, 0.5), (0.02, 0.04), (0.98, 0.04), (0.02, 0.96), (0.98, 0.96)].map(
        ((x, y)) => (box.x + box.width * x, box.y + box.height * y)
      )
      press_at(tab, spots[0])
      before = shown(tab)
      for spot in spots {
        wait(1300ms)
        tab.point_at(css("main"), spot.0, spot.1)
        tab.pointer_down()
        expect tab.count(css(".holding")) == 0
        tab.pointer_up()
        expect shown(tab) == before
      }

      wait(1510ms)
      expect tab.count(css(".shield")) == 0

      // This brings the card back for the next button.
      tab.visit("/?door=1")
      tab.press("p")
    }
  }
}

test "two seconds after a press on the card's Rewind, the picture takes the pointer there again" {
  set_time_limit(4m)
  tab = finish_door_1()
  tab.resize(1280, 800)
  press_at(tab, middle_of(tab, "Rewind"))
  wait(2s)
  tab.pointer_down()
  expect tab.count(css(".holding")) == 1 and tab.texts(css(".gauge b")) == ["Brick 8"]
}
