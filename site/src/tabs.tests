// One door in two tabs.
import test_tabs { BrowserTab, becomes_true, css, wait }
import ./player { open_door, wiggle_out }
import ./reading { pot_tally, ready_pots }

with test_tabs

const door_2 = "/?door=2"

fn tally(tab: BrowserTab) -> Text { tab.texts(css(".tally dd")).join(" ") }

fn says_it_is_behind(tab: BrowserTab) -> Bool {
  tab.has_text(css(".notices"), "Another tab has a newer wall, which reloading will open.")
}

fn pull_and_rest(tab: BrowserTab, numbers: [Int]) {
  for number in numbers {
    wiggle_out(tab, number)
    wait(2s)
  }
}

fn work_in_another_tab(numbers: [Int]) {
  other = open_door(address: door_2)
  expect other.has_text(css(".news"), "Time is paused.")
  pull_and_rest(other, numbers)
  expect not says_it_is_behind(other)
  other.close()
}

test "an old tab keeps its wall, and saves it only once a brick is pulled there" {
  set_time_limit(5m)
  tab = open_door(address: door_2)
  pull_and_rest(tab, [38])
  wiggle_out(tab, 34)
  tab.hide()
  work_in_another_tab([28, 33, 24, 23])
  tab.show()
  wait(2s)
  expect tally(tab) == "71 2 0"
  was_said = says_it_is_behind(tab)
  if each("rewind", "pull") == "rewind" {
    tab.click("Rewind")
    tab.reload()
    expect tally(tab) == "67 6 0" and ready_pots(tab).size == 5
  } else {
    pull_and_rest(tab, [28])
    expect not says_it_is_behind(tab)
    tab.reload()
    expect tally(tab) == "70 3 0"
  }

  expect was_said and not says_it_is_behind(tab)
}

test "a pot that an old tab's switch takes unasked isn't saved" {
  set_time_limit(5m)
  tab = open_door(address: door_2)
  pull_and_rest(tab, [38, 34])
  tab.click("Take pots for me")
  wiggle_out(tab, 28)
  tab.hide()
  work_in_another_tab([33, 24, 23])
  tab.show()
  expect becomes_true(5s, () => tab.texts(css(".display li")) == ["Celadon beaker"])
  tab.reload()
  expect tally(tab) == "67 6 0" and pot_tally(tab) == "5 0 7"
}
