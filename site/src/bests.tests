import test_tabs { BrowserTab, css, wait }
import ./player {
  open_door, open_door_after, press_rewind, pull_and_rest, rewind, take_every_pot, visit,
}
import ./reading { pot_tally, tally }
import ./rules/samples { down_to }

with test_tabs

fn results(tab: BrowserTab) -> List<Text> { tab.texts(css(".results dd")) }

const with_59 = "12 pots with 59 bricks"
const with_60 = "12 pots with 60 bricks"

test "a worse result leaves the best, which outlasts its wall and is only for its own door" {
  set_time_limit(5m)
  tab = open_door_after(1, down_to(76, 18))
  expect results(tab) == []
  take_every_pot(tab)
  expect results(tab) == [with_59, with_59] and tab.count(css(".beaten")) == 0
  rewind(tab)
  expect results(tab) == [with_59]
  pull_and_rest(tab, [17])
  take_every_pot(tab)
  expect results(tab) == [with_60, with_59] and tab.count(css(".beaten")) == 0

  for door in 2..=4 {
    visit(tab, door)
    pull_and_rest(tab, [70])
  }

  visit(tab, 1)
  expect tally(tab) == "76 0 0" and pot_tally(tab) == "0 0 12"
  expect tab.texts(css(".results div")) == ["Your best {with_59}"]
  tab.click("New door")
  expect results(tab) == []
  for door in [2, 10] {
    visit(tab, door)
    expect results(tab) == []
  }
}

test "beating the best is told, and a tie isn't" {
  set_time_limit(4m)
  tab = open_door_after(1, down_to(76, 17))
  take_every_pot(tab)
  for _ in 0..13 { press_rewind(tab) }
  wait(2s)
  take_every_pot(tab)
  expect results(tab) == [with_59, with_59]
  expect tab.texts(css("aside .beaten")) == ["A new best! It was {with_60}."]
  rewind(tab)
  take_every_pot(tab)
  expect results(tab) == [with_59, with_59] and tab.count(css(".beaten")) == 0
}

test "of two tabs, the better result is the best, whichever comes last" {
  set_time_limit(4m)
  better = open_door_after(1, down_to(76, 18))
  worse = open_door()
  pull_and_rest(worse, [17])
  for tab in each([better, worse], [worse, better]) { take_every_pot(tab) }
  expect results(better) == [with_59, with_59] and results(worse) == [with_60, with_59]
  expect results(open_door()).last() == with_59
}

test "a best that another tab saved unheard, at the same moment, isn't made worse" {
  set_time_limit(4m)
  tab = open_door_after(1, down_to(76, 18))
  take_every_pot(tab)
  record = json.encode(Record { door: 1, score: Score { pots: 12, bricks: 60 } })
  tab.store(:unsent, "best/1/12/60", record, is_heard: false)
  tab.store(:unsent, "best/1/12/3", "damaged")
  tab.reload()
  expect results(tab) == [with_59, with_59]
}

test "if a best can't be saved the page says so and plays on, and saves it when it can" {
  set_time_limit(4m)
  tab = open_door_after(1, down_to(76, 18))
  tab.set_storage_full(true)
  take_every_pot(tab)
  expect tab.has_text(css(".unkept"), "Your best result couldn't be saved")
  rewind(tab)
  expect results(tab) == [with_59] and pot_tally(tab) == "11 0 1"
  tab.set_storage_full(false)
  wait(3s)
  expect not tab.has_text(css(".notices"), "best result")
  tab.reload()
  expect results(tab) == [with_59]
}
