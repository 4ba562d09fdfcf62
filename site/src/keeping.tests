import test_tabs { BrowserTab, becomes_true, css, wait }
import ./player {
  choose_pot, hold, is_stacked, open_door, open_door_after, point_at_brick, pull_and_rest, rest,
  rewind, start_a_fall, touch, undermine, visit, wiggle_out,
}
import ./reading { count_in_pit, placements, pot_tally, marked_pots, tally }
import ./rules/samples { large_hole_in_door_2, small_hole_in_door_2 }

with test_tabs

test "a reload keeps the pulls, and the moment before each" {
  set_time_limit(3m)
  tab = open_door()
  laid = placements(tab)
  for number in [38, 28, 75] { wiggle_out(tab, number) }
  rest()
  expect tab.count(css(".carried")) == 3
  tab.reload()
  expect tally(tab) == "73 3 0" and tab.count(css(".carried")) == 0
  rewind(tab)
  tab.reload()
  expect tally(tab) == "74 2 0" and tab.texts(css(".stacks .brick")) == ["38", "28"]
  for _ in 0..2 { rewind(tab) }
  expect placements(tab) == laid and tab.is_disabled("Rewind")
}

test "Back shows a collapse as it lay, and Rewind still undoes it" {
  set_time_limit(5m)
  tab = open_door()
  (standing, _) = undermine(tab)
  hold(tab, 1, 200ms)
  wait(4s)
  expect tab.texts(css(".sticking-out .brick")) == ["1"]
  (fallen, screen) = (placements(tab), tab.texts(css(".news, .tally, .pots")))
  tab.click("New door")
  expect tab.count(css(".pit .brick")) == 0
  tab.back()
  expect placements(tab) == fallen and tab.texts(css(".news, .tally, .pots")) == screen
  for _ in 0..2 { rewind(tab) }
  expect placements(tab) == standing
}

test "sliding to the start loses nothing until a pull begins the door afresh" {
  set_time_limit(3m)
  tab = open_door()
  for number in [38, 28] { wiggle_out(tab, number) }
  rest()
  tab.type("Time", "0")
  tab.reload()
  expect tally(tab) == "76 0 0" and tab.attribute("Time", "max") == "2"
  pull_and_rest(tab, [75])
  tab.reload()
  expect tab.texts(css(".stacks .brick")) == ["75"] and tab.attribute("Time", "max") == "1"
}

test "a link gives someone else the untouched door" {
  set_time_limit(2m)
  tab = open_door()
  pull_and_rest(tab, [38])
  expect tally(open_door(address: tab.address(), browser: "friend")) == "76 0 0"
}

test "of two tabs, the later pull's save wins whole, and neither wall changes" {
  set_time_limit(3m)
  (first, second) = (open_door(), open_door())
  point_at_brick(first, 38)
  first.pointer_down()
  for number in [28, 75] { wiggle_out(second, number) }
  rest()
  first.pointer_up()
  expect first.texts(css(".stacks .brick")) == ["38"]
  expect open_door().texts(css(".stacks .brick")) == ["28", "75"]

  pull_and_rest(first, [1])
  expect second.texts(css(".stacks .brick")) == ["28", "75"]

  // Neither looking nor leaving is a save.
  hold(second, 2, 1s)
  second.reload()
  expect second.texts(css(".stacks .brick")) == ["38", "1"]
  rewind(second)
  expect second.texts(css(".stacks .brick")) == ["38"]
}

test "with storage full the toy works on, and says so until it can save again" {
  set_time_limit(2m)
  tab = open_door()
  tab.set_storage_full(true)
  pull_and_rest(tab, [38])
  expect tally(tab) == "75 1 0" and tab.has_text(css(".unkept"), "This door isn't being kept")
  rewind(tab)
  expect tally(tab) == "76 0 0"

  tab.set_storage_full(false)
  pull_and_rest(tab, [28])
  expect tab.count(css(".unkept p")) == 0
  tab.reload()
  expect tab.texts(css(".stacks .brick")) == ["28"]
}

test "a damaged save gives the door afresh, which is then kept as usual" {
  set_time_limit(2m)
  tab = open_door()
  pull_and_rest(tab, [38])
  var file = copy tab.stored_file("door/1")?.body else panic("nothing was saved")
  if each(true, false) { file[file.size / 2] ^= 1 } else { file.truncate(100) }
  tab.store_file("door/1", file)
  tab.reload()
  expect tally(tab) == "76 0 0" and tab.is_disabled("Rewind")
  pull_and_rest(tab, [28])
  tab.reload()
  expect tab.texts(css(".stacks .brick")) == ["28"]
}

fn stacked_at(tab: BrowserTab, doors: [Int]) -> List<Int> {
  doors.map(door => {
    visit(tab, door)
    tab.count(css(".stacks .brick"))
  })
}

test "the three doors that were last pulled at are kept, and a look or a rewind doesn't count" {
  set_time_limit(4m)
  tab = open_door()
  for door in 1..=4 {
    visit(tab, door)
    pull_and_rest(tab, [70])
  }

  visit(tab, 5)
  touch(tab, 70, 120ms)
  expect stacked_at(tab, [1, 4, 3, 2]) == [0, 1, 1, 1]

  // Door 2 gets a pull, and door 3 only a rewind, so door 3 is the next to go.
  pull_and_rest(tab, [69])
  visit(tab, 3)
  rewind(tab)
  expect tab.is_enabled("Replay")
  visit(tab, 5)
  pull_and_rest(tab, [70])
  expect stacked_at(tab, [2, 4, 5, 3]) == [2, 1, 1, 0] and tab.is_disabled("Replay")
}

type Doing = holding | settling | falling | paused
type Exit = reload | new_door | switch_away

test "however a door is left in motion, it loads paused at that moment, with nothing in the hand" {
  set_time_limit(6m)
  tab = open_door(address: "/?door=138")
  laid = placements(tab)
  (doing, exit) = each(
    (Doing.holding, Exit.reload),
    (Doing.settling, Exit.new_door),
    (Doing.falling, Exit.reload),
    (Doing.falling, Exit.switch_away),
    (Doing.paused, Exit.reload),
  )

  match doing {
    :holding => {
      point_at_brick(tab, 21)
      tab.pointer_down()
      wait(1s)
    }
    :settling => wiggle_out(tab, 74)
    :falling | :paused => start_a_fall(tab)
  }

  if doing == :paused { tab.type("Time", "50") }
  left = placements(tab)
  match exit {
    :reload => tab.reload()
    :new_door => {
      tab.click("New door")
      tab.back()
    }
    :switch_away => tab.hide()
  }

  loaded = if exit == :switch_away { open_door(address: "/?door=138") } else { tab }
  wait(1s)
  expect placements(loaded) == left and left != laid and loaded.count(css(".holding")) == 0
  expect loaded.has_text(css(".news"), "Time is paused.")
  if doing == :holding { tab.pointer_up() }
  rewind(loaded)
  loaded.reload()
  expect placements(loaded) == laid and loaded.is_disabled("Rewind")
}

test "a door that's left during a rewind loads at the rewound moment, even after being hidden" {
  set_time_limit(2m)
  tab = open_door(address: "/?door=138")
  laid = placements(tab)
  start_a_fall(tab)
  tab.hide()
  tab.show()
  tab.click("Rewind")
  tab.reload()
  expect placements(tab) == laid
}

test "a pull that's rewound before the wall rests is still ahead after a reload, so no pot goes" {
  set_time_limit(4m)
  tab = open_door_after(2, small_hole_in_door_2)
  tab.click("Take pots for me")
  for _ in 0..2 { tab.click("Rewind") }
  wait(1s)
  wiggle_out(tab, 18)
  rewind(tab)
  tab.reload()
  wait(1s)
  expect pot_tally(tab) == "3 0 9" and marked_pots(tab) == ["Oribe vase", "Tenmoku bottle"]
  expect tab.is_enabled("Replay")
}

test "a collapse that's rewound in mid-fall can be replayed after a reload, as far as it had got" {
  set_time_limit(4m)
  tab = open_door_after(1, [43, 45, 41])
  (standing, fallen) = (placements(tab), count_in_pit(tab))
  wiggle_out(tab, 44)
  expect becomes_true(5s, () => count_in_pit(tab) > fallen + 3)
  in_the_air = placements(tab)
  tab.click("Rewind")
  tab.reload()
  expect placements(tab) == standing and pot_tally(tab) == "0 0 12" and tab.is_enabled("Replay")
  tab.type("Time", "4")
  expect placements(tab) == in_the_air
  tab.type("Time", "3")
  tab.click("Replay")
  wait(200ms)
  expect is_stacked(tab, 44) and tab.is_disabled("Replay")

  // The save still has the pull while the fall goes on, which is what a crash would leave.
  expect open_door().is_enabled("Replay")
}

test "if the moment of leaving is lost or damaged, the door loads just before that pull" {
  set_time_limit(2m)
  tab = open_door()
  pull_and_rest(tab, [38])
  before = placements(tab)
  wiggle_out(tab, 28)
  tab.reload()
  expect tally(tab) == "74 2 0"
  tab.store(:local, "door/1", each(none, some("AAAA")))
  tab.reload()
  expect placements(tab) == before
}

test "a Rewind that can't be saved doesn't lose a pull that was kept in motion" {
  set_time_limit(3m)
  tab = open_door()
  wiggle_out(tab, 38)
  tab.reload()
  tab.set_storage_full(true)
  tab.click("Rewind")
  is_still_full = each(true, false)
  tab.set_storage_full(is_still_full)
  tab.reload()
  expect tally(tab) == (if is_still_full { "75 1 0" } else { "76 0 0" })
  tab.type("Time", "1")
  expect tally(tab) == "75 1 0"
}

// The last build in which pots couldn't be taken wrote this, at door 1 with 38, 28 and 75 stacked.
const door_before_pots: [u8] = embed "door_before_pots.bin"

test "a door that was kept before pots could be taken loads with them all inside" {
  set_time_limit(2m)
  tab = open_door()
  laid = placements(tab)
  tab.store_file("door/1", door_before_pots)
  tab.reload()
  expect tally(tab) == "73 3 0" and pot_tally(tab) == "0 0 12"
  for _ in 0..3 { rewind(tab) }
  expect placements(tab) == laid and tab.is_disabled("Rewind")
}

test "taking a pot counts towards which doors are kept, and a look at one doesn't" {
  set_time_limit(4m)
  tab = open_door_after(2, large_hole_in_door_2)
  for door in [3, 4] {
    visit(tab, door)
    pull_and_rest(tab, [70])
  }

  visit(tab, 2)
  (title, stacked) = each(("Oribe vase", [7, 0]), ("Turquoise mug", [0, 1]))
  choose_pot(tab, title)
  visit(tab, 5)
  pull_and_rest(tab, [70])
  expect stacked_at(tab, [2, 3]) == stacked
}

test "a pot that's taken for you as its door loads counts towards which doors are kept" {
  set_time_limit(4m)
  tab = open_door_after(2, large_hole_in_door_2)
  for door in [3, 4] {
    visit(tab, door)
    pull_and_rest(tab, [70])
  }

  tab.click("Take pots for me")
  visit(tab, 2)
  visit(tab, 5)
  pull_and_rest(tab, [70])
  expect stacked_at(tab, [2, 3]) == [7, 0]
}
