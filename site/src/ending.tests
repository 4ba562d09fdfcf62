import test_tabs { css, wait }
import ./player { choose_pot, open_door_after, take_every_pot, wiggle_out }
import ./reading { pot_tally, ready_pots }
import ./rules/samples { down_to }

with test_tabs

test "the ending shows every pot, with Rewind and New door on the first screen of any window" {
  set_time_limit(4m)
  tab = open_door_after(1, down_to(76, 18))
  titles = ready_pots(tab)
  expect titles.size == 12 and tab.count(css(".ending")) == 0
  take_every_pot(tab)
  expect tab.texts(css(".ending h2, .ending .result"))
    == ["Every pot is out whole", "12 pots with 59 bricks"]
  expect tab.texts(css(".ending li")) == titles
  expect tab.has_text(css(".news"), "The door is finished: 12 pots with 59 bricks.")
  for (width, height) in [(800, 360), (320, 560), (390, 800), (1280, 800)] {
    tab.resize(width, height)
    for box in tab.bounding_boxes(css(".ending button")) {
      expect 0.0 <= box.y <= F64(height) - box.height and 0.0 <= box.x <= F64(width) - box.width
    }
  }

  tab.click(css(".ending button", text: "Rewind"))
  wait(1s)
  expect tab.count(css(".ending")) == 0 and pot_tally(tab) == "11 0 1"

  // It waits for the last pot to arrive.
  choose_pot(tab, titles[11])
  wait(1s)
  expect tab.count(css(".ending")) == 0
  wait(1s)
  tab.click(css(".ending button", text: "New door"))
  expect tab.count(css(".ending")) == 0 and pot_tally(tab) == "0 0 12"
}

test "a door whose pots all broke has an ending too, and a later pull closes it and changes no result" {
  set_time_limit(4m)
  tab = open_door_after(307, [1, 2, 3, 4, 5])
  expect tab.texts(css(".ending h2, .ending .result"))
    == ["Nothing but shards", "0 pots with 5 bricks, and 12 broken"]
  if each(true, false) { tab.click("Close the result") }
  wiggle_out(tab, 57)
  wait(4s)
  expect tab.count(css(".ending")) == 0 and tab.texts(css(".tally dd"))[1] == "6"
  expect tab.texts(css(".results dd")) == ["0 pots with 5 bricks", "0 pots with 5 bricks"]
}

test "the card makes way for a Rewind that takes back only a later pull" {
  set_time_limit(4m)
  tab = open_door_after(307, [1, 2, 3, 4, 5, 57])
  tab.click(css(".ending button", text: "Rewind"))
  wait(3s)
  expect tab.count(css(".ending")) == 0 and tab.texts(css(".tally dd"))[1] == "5"
}
