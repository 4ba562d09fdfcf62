import test_tabs { BoundingBox, BrowserTab, becomes_true, css, role, wait }
import ./player { choose_pot, open_door, open_door_after, wiggle_out }
import ./reading { count_in_pit, placements, pot_tally, marked_pots, tally }
import ./rules/samples { down_to, first_five, small_hole_in_door_2 }

with test_tabs

const the_switch = "Take pots for me"

fn on_board(tab: BrowserTab) -> List<Text> { tab.texts(css(".board li")) }
fn open_with_five_marked() -> BrowserTab { open_door_after(2, small_hole_in_door_2) }

test "turning it on takes the marked pots, the next pull takes more, and a reload keeps it all" {
  set_time_limit(4m)
  tab = open_with_five_marked()
  wait(3s)
  expect not tab.is_checked(the_switch)
    and marked_pots(tab) == first_five
    and pot_tally(tab) == "0 0 12"
  standing = placements(tab)
  tab.click(the_switch)
  wait(100ms)
  expect on_board(tab) == first_five and first_five.all(it => tab.has_text(css(".news"), it))
  expect tally(tab) == "67 6 0" and placements(tab) == standing

  wiggle_out(tab, 18)
  wait(3s)
  all_seven = first_five + ["Plum goblet", "Jun blue lidded crock"]
  news: List<Text> = [
    "7 bricks out, and none has fallen. Taken for you: the Plum goblet and Jun blue lidded crock.",
  ]
  expect on_board(tab) == all_seven
    and pot_tally(tab) == "7 0 5"
    and tab.texts(css(".news")) == news
  tab.reload()
  expect on_board(tab) == all_seven
    and tab.is_checked(the_switch)
    and tab.texts(css(".news")) == news
}

test "the last pot that's taken for you finishes the door" {
  set_time_limit(8m)
  tab = open_door()
  tab.click(the_switch)
  for number in down_to(76, 19) {
    wiggle_out(tab, number)
    wait(1500ms)
    if number == 60 {
      expect on_board(tab) == ["Celadon bowl", "Jun blue goblet", "Tenmoku vase", "Plum bottle"]
    }
  }

  wait(2s)
  result = "12 pots with 58 bricks"
  expect tab.texts(css(".ending .result, .results dd")) == [result, result, result]
}

test "no pot comes out of a collapse until it's over, and the news tells of both" {
  set_time_limit(6m)
  tab = open_door()
  tab.click(the_switch)
  for number in [43, 45, 41] {
    wiggle_out(tab, number)
    wait(5s)
  }

  wiggle_out(tab, 44)

  // Pots would be marked as soon as the wall was at rest, and by then they have to be out.
  expect becomes_true(15s, () => tab.count(css(".mark, .board li")) > 0)
  expect marked_pots(tab) == [] and pot_tally(tab) == "4 3 5"
  landed = placements(tab)
  wait(2s)
  expect placements(tab) == landed and count_in_pit(tab) == 25
  expect on_board(tab)
    == ["Plum bottle", "Wood-ash teapot", "Cobalt amphora", "Porcelain lidded crock"]
  expect tab.texts(css(".news")) == [
    "The wall let go, and 23 bricks came down. Rewind puts each one back. You broke the Celadon bowl, Jun blue goblet and Tenmoku vase. Taken for you: the Plum bottle, Wood-ash teapot, Cobalt amphora and Porcelain lidded crock.",
  ]
}

test "the keys turn it on for every door, and a finger turns it off" {
  set_time_limit(2m)
  tab = open_door()
  for _ in 0..20 {
    if not tab.is_focused(the_switch) { tab.press("tab") }
  }

  tab.press(each("space", "enter"))
  tab.click("New door")
  laid = placements(tab)
  wait(3s)
  expect tab.is_checked(role(:switch, the_switch)) and pot_tally(tab) == "0 0 12"
  expect placements(tab) == laid and tab.is_disabled("Rewind")
  tab.resize(390, 800)
  tab.tap(the_switch)
  tab.reload()
  expect not tab.is_checked(the_switch)
}

test "Rewind puts back one pot at a time, and neither a look nor a reload takes it again" {
  set_time_limit(4m)
  tab = open_with_five_marked()
  tab.click(the_switch)
  for left in [4, 3] {
    tab.press("r")
    wait(2s)
    expect on_board(tab) == first_five[..left] and marked_pots(tab) == first_five[left..]
  }

  player.touch(tab, 70, 100ms)
  tab.reload()
  wait(2s)
  expect on_board(tab) == first_five[..3]
    and tab.is_enabled("Replay")
    and tab.is_checked(the_switch)
  choose_pot(tab, "Tenmoku bottle")
  expect on_board(tab)[3..] == ["Tenmoku bottle", "Oribe vase"]
}

test "turning it off puts no pot back and takes no more, and it works if it can't be saved" {
  set_time_limit(4m)
  tab = open_with_five_marked()
  tab.set_storage_full(each(false, true))
  for _ in 0..2 { tab.click(the_switch) }
  wiggle_out(tab, 18)
  wait(4s)
  expect on_board(tab) == first_five and marked_pots(tab).size == 2
  tab.click(the_switch)
  expect pot_tally(tab) == "7 0 5"
  tab.click("New door")
  expect tab.is_checked(the_switch)
}

test "a look at a pot goes on until that pot is taken" {
  set_time_limit(4m)
  tab = open_with_five_marked()
  choose_pot(tab, "Plum goblet")
  tab.click(the_switch)
  expect pot_tally(tab) == "5 0 7" and tab.has_text(css(".note"), "Plum goblet needs an opening")
  wiggle_out(tab, 18)
  wait(3s)
  expect pot_tally(tab) == "7 0 5" and tab.count(css(".note p, .plan")) == 0
}

test "another tab's switch takes nothing here, until this door is loaded again" {
  set_time_limit(4m)
  tab = open_with_five_marked()
  open_door(address: "/?door=3").click(the_switch)
  wait(2s)
  expect pot_tally(tab) == "0 0 12" and not tab.is_checked(the_switch)
  tab.reload()
  expect on_board(tab) == first_five and tab.count(css(".carried")) == 0
}

test "all twelve can go at once, and the news names them without taking room from the picture" {
  set_time_limit(6m)
  tab = open_door_after(1, down_to(76, 18))
  titles = marked_pots(tab)
  tab.click(the_switch)
  wait(2s)
  expect titles.size == 12 and on_board(tab) == titles and tab.texts(css(".ending li")) == titles
  expect titles.all(it => tab.has_text(css(".news"), it))
  var pictures = Map<(Int, Int), BoundingBox>()
  for (width, height) in [(390, 800), (800, 390), (900, 900), (1280, 800)] {
    tab.resize(width, height)
    pictures[(width, height)] = tab.bounding_box(css("#door"))
  }

  tab.type("Time", "0")
  for size, picture in pictures {
    tab.resize(size.0, size.1)
    expect tab.bounding_box(css("#door")) == picture
  }
}
