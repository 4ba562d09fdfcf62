// One door in two tabs.
import codec
import random
import test_tabs { BrowserTab, becomes_true, css, wait }
import ./player { choose_pot, open_door, open_door_after, pull_and_rest, wiggle_out }
import ./reading { pot_tally, marked_pots, tally }
import ./rules/archive { Archive }
import ./rules/laying { lay_wall }
import ./rules/samples { small_hole_in_door_2 }
import ./rules/wall { Wall }

with test_tabs

const door_2 = "/?door=2"

fn says_it_is_behind(tab: BrowserTab) -> Bool {
  tab.has_text(css(".notices"), "Another tab has a newer wall, which reloading will open.")
}

fn work_in_another_tab(numbers: [Int]) {
  other = open_door(address: door_2)
  expect other.has_text(css(".news"), "Time is paused.")
  pull_and_rest(other, numbers)
  expect not says_it_is_behind(other)
  other.close()
}

test "an old tab keeps its wall, and saves it only once a brick is pulled there" {
  set_time_limit(5m)
  tab = open_door(address: door_2)
  pull_and_rest(tab, [38])
  wiggle_out(tab, 34)
  tab.hide()
  work_in_another_tab([28, 33, 24, 23])
  tab.show()
  wait(2s)
  expect tally(tab) == "71 2 0" and says_it_is_behind(tab)
  if each("rewind", "pull") == "rewind" {
    tab.click("Rewind")
    tab.reload()
    expect tally(tab) == "67 6 0" and marked_pots(tab).size == 5
  } else {
    pull_and_rest(tab, [28])
    expect not says_it_is_behind(tab)
    tab.reload()
    expect tally(tab) == "70 3 0"
  }

  expect not says_it_is_behind(tab)
}

test "a pot that an old tab's switch takes unasked isn't saved" {
  set_time_limit(5m)
  tab = open_door(address: door_2)
  pull_and_rest(tab, [38, 34])
  tab.click("Take pots for me")
  wiggle_out(tab, 28)
  tab.hide()
  work_in_another_tab([33, 24, 23])
  tab.show()
  expect becomes_true(5s, () => tab.texts(css(".board li")) == ["Celadon beaker"])
  tab.reload()
  expect tally(tab) == "67 6 0" and pot_tally(tab) == "5 0 7"
}

test "choosing a pot or turning the switch on makes an old tab's save win, if a pot comes out" {
  set_time_limit(4m)
  tab = open_door_after(2, small_hole_in_door_2)
  other = open_door(address: door_2)
  other.click("Rewind")
  choose_pot(tab, "Turquoise mug")
  expect says_it_is_behind(tab) and not says_it_is_behind(other)
  is_switched = each(false, true)
  if is_switched { tab.click("Take pots for me") } else { choose_pot(tab, "Oribe vase") }
  expect says_it_is_behind(other) and not says_it_is_behind(tab)
  tab.click("Rewind")
  other.reload()
  expect tally(other) == "67 6 0" and other.is_enabled("Replay")
  expect pot_tally(other) == (if is_switched { "4 0 8" } else { "0 0 12" })
}

test "a tab that only loads the door, or saves another, or can't save, puts no tab behind" {
  set_time_limit(4m)
  tab = open_door(address: door_2)
  wiggle_out(tab, 38)
  tab.hide()
  other = open_door(address: door_2)
  other.reload()
  other.set_storage_full(true)
  other.click("Rewind")
  other.close()
  tab.set_storage_full(false)
  pull_and_rest(open_door(address: "/?door=20"), [70])
  tab.show()
  wait(2s)
  expect not says_it_is_behind(tab)
  tab.reload()
  expect tally(tab) == "72 1 0" and tab.is_disabled("Replay")
}

test "a tab that heard nothing of a newer save finds out before it saves" {
  set_time_limit(4m)
  tab = open_door(address: door_2)
  wiggle_out(tab, 38)
  kept = tab.stored_file("door/2")
  stamp = tab.stored(:local, "stamp/2")?.to_int() else panic("there's no stamp")
  tab.store(:local, "stamp/2", "{stamp + 1}", is_heard: false)
  expect not says_it_is_behind(tab)
  if each(true, false) { tab.hide() } else { wait(2s) }
  expect says_it_is_behind(tab)
  expect tab.stored_file("door/2") == kept and tab.stored(:local, "door/2") is none
}

// Everything that can be done in a tab without pulling a brick or choosing a pot.
type Idling = wait | hide | look | rewind | unsaved_rewind | replay | slide | reload | new_door

fn idle(tab: BrowserTab, idling: Idling) {
  match idling {
    :wait => wait(2s)
    :hide => tab.hide()
    :look => player.touch(tab, 2, 100ms)
    :rewind => tab.press("r")
    :unsaved_rewind => {
      tab.set_storage_full(true)
      tab.press("r")
      tab.set_storage_full(false)
    }
    :replay => tab.press("p")
    :slide => if tab.is_enabled("Time") { tab.type("Time", "0") }
    :reload => tab.reload()
    :new_door => {
      tab.click("New door")
      tab.back()
    }
  }
}

// The numbers of the bricks that are stacked at the latest moment of what the browser has kept.
fn kept_pulls(tab: BrowserTab, laid: Wall) -> List<Text> {
  file = tab.stored_file("door/1")?.body else panic("nothing is kept")
  postscript = codec.from_base64(tab.stored(:local, "door/1") else "") else panic("it's damaged")
  past = Archive.read(file, laid, postscript: postscript)?.past else panic("it can't be read")
  past.present().wall.bricks.filter(it => it.place == :stack).map(it => "{it.identity.number}")
}

test "whatever else is done in two tabs, what's kept is every pull of the one that pulled last" {
  set_time_limit(8m)
  var rng = random.new(u64(each(1..=3)))
  (laid, tabs) = (lay_wall(1), [open_door(), open_door()])

  // However the pull ends, it's kept. Nothing falls when these bricks go.
  for (number, ending) in [(38, Idling.hide), (28, :rewind), (75, :wait)] {
    puller = tabs[rng.below(2)]
    puller.show()
    wait(1s)
    wiggle_out(puller, number)
    pulled = puller.texts(css(".stacks .brick")).sorted()
    idle(puller, ending)

    var idlings = Idling.all.list()
    rng.shuffle(edit idlings)
    for idling in idlings {
      tab = tabs[rng.below(2)]
      tab.show()
      idle(tab, idling)
      wait(200ms)
      expect kept_pulls(tab, laid).sorted() == pulled
    }
  }
}
