import test_tabs { BrowserTab, css, wait }
import ./player {
  choose_pot, open_door, open_door_after, pixel, point_at_brick, pot_button, pull_and_rest, rewind,
  undermine, wiggle_out,
}
import ./reading { box_on_page, count_in_pit, placements, pot_tally, marked_pots, tally }
import ./rules/samples { down_to, first_five, large_hole_in_door_2, small_hole_in_door_2 }

with test_tabs

test "choosing a pot that has no opening is only a look, which shows its outline and reach" {
  set_time_limit(2m)
  tab = open_door()
  expect marked_pots(tab) == [] and tab.count(css(".mark, .tag, .plan")) == 0
  tab.click(css(".pots li:nth-child(2) button"))
  expect tab.has_text(
    css(".note"),
    "The Celadon bowl needs an opening. It's 21 cm wide and 11 high",
  )
  expect tab.attribute(css(".plan"), "transform") == "translate(-11.5 -73)"
  expect tab.attribute(css(".plan .reach"), "r") == "30" and tab.count(css(".plan .tracing")) == 1
  expect pot_tally(tab) == "0 0 12" and tab.is_disabled("Rewind")

  // Brick 55 is under the outline.
  wiggle_out(tab, 55)
  expect tab.count(css(".plan")) == 1
  match each("escape", "Stop looking at this pot", "New door") {
    "escape" => tab.press("escape")
    button => tab.click(button)
  }

  expect tab.count(css(".plan")) == 0 and tab.count(css(".note p")) == 0
}

test "the pots that can come out are marked, and taking one moves no brick and is one step" {
  set_time_limit(4m)
  tab = open_door_after(1, down_to(76, 72))
  choose_pot(tab, "Tenmoku vase")
  expect tab.has_text(css(".note"), "needs an opening") and pot_tally(tab) == "0 0 12"
  for number in down_to(71, 60) { wiggle_out(tab, number) }
  wait(4s)
  expect marked_pots(tab) == ["Plum bottle", "Celadon bowl", "Jun blue goblet", "Tenmoku vase"]
  expect marked_pots(tab).all(it => tab.count(css(".mark[data-pot='{it}']")) == 1)
  expect tab.count(css(".mark")) == 4 and tab.has_text(css(".note"), "can come out now")

  standing = placements(tab)
  tab.point_at(css("#door"), 30.0, -90.0)
  tab.pointer_down()
  tab.pointer_up()
  wait(1s)
  expect pot_tally(tab) == "1 0 11" and tally(tab) == "59 17 0"
  expect placements(tab) == standing and tab.count(css(".shelves .pot")) == 11
  tab.click("Rewind")
  wait(1s)
  expect pot_tally(tab) == "0 0 12" and tally(tab) == "59 17 0"
  expect tab.count(css(".shelves .pot")) == 12
}

test "no pot can be taken while a brick is in hand, nor until the wall has come to rest" {
  set_time_limit(2m)
  tab = open_door_after(2, large_hole_in_door_2)
  expect marked_pots(tab).has("Oribe vase")
  point_at_brick(tab, 39)
  tab.pointer_down()
  tab.press("right")
  wait(100ms)
  expect marked_pots(tab) == [] and tab.count(css(".mark, .tag")) == 0
  tab.finger_down(pot_button("Oribe vase"), 20.0, 20.0)
  tab.finger_up()
  expect pot_tally(tab) == "0 0 12" and tab.has_text(css(".note"), "can't come out")
  tab.pointer_up()
  choose_pot(tab, "Oribe vase")
  expect pot_tally(tab) == "0 0 12" and tab.has_text(css(".note"), "until the wall is at rest")
  tab.type("Time", "8")
  choose_pot(tab, "Oribe vase")
  expect pot_tally(tab) == "0 0 12" and tab.has_text(css(".note"), "paused in motion")
}

test "a look at a pot leaves the pulls that were rewound, and taking one forgets them" {
  set_time_limit(2m)
  tab = open_door_after(2, large_hole_in_door_2 + [70])
  tab.click("Rewind")
  wait(1s)
  choose_pot(tab, "Turquoise mug")
  expect tab.is_enabled("Replay")
  choose_pot(tab, "Oribe vase")
  expect tab.is_disabled("Replay") and pot_tally(tab) == "1 0 11"
}

fn note(tab: BrowserTab) -> List<Text> { tab.texts(css(".note p")) }

test "choosing a pot that's out is only a look, whose note follows a Rewind" {
  set_time_limit(2m)
  tab = open_door_after(2, small_hole_in_door_2)
  for _ in 0..2 { choose_pot(tab, "Oribe vase") }
  expect note(tab) == ["The Oribe vase is out already."] and pot_tally(tab) == "1 0 11"
  rewind(tab)
  expect note(tab) == ["The Oribe vase can come out now."] and pot_tally(tab) == "0 0 12"
}

test "choosing a pot during Replay is only a look, and Replay plays to its end" {
  set_time_limit(3m)

  // A save has no motion to replay, so the page makes the last pull.
  tab = open_door_after(2, small_hole_in_door_2[..5])
  pull_and_rest(tab, [23])
  rewind(tab)
  tab.click("Replay")
  wait(200ms)
  expect tab.texts(css(".sticking-out .brick")) == ["23"]
  choose_pot(tab, "Celadon beaker")
  expect note(tab) == ["The Celadon beaker can't come out during Rewind or Replay."]
  wait(8s)
  expect tab.is_disabled("Replay") and tally(tab) == "67 6 0" and pot_tally(tab) == "0 0 12"
  expect marked_pots(tab) == first_five and tab.count(css(".mark")) == 5
  expect note(tab) == ["The Celadon beaker can come out now."]
}

// The tag has to be on the first screen, and large enough for a finger.
fn tap_tag(tab: BrowserTab, title: Str) {
  box = tab.bounding_box(css(".tag[data-pot='{title}']"))
  expect box.y > 0.0 and box.y + box.height < 600.0 and box.width > 32.0
  door = tab.bounding_box(css("#door"))
  (x, y) = (box.x + box.width / 2.0 - door.x, box.y + box.height / 2.0 - door.y)
  tab.finger_down(css("#door"), x * pixel(tab) - 150.0, y * pixel(tab) - 160.0)
  tab.finger_up()
}

test "README.md's example takes a first pot, and rewinds it" {
  set_time_limit(3m)
  tab = open_door(address: "/?door=2")
  pull_and_rest(tab, [38, 34, 28])
  expect tab.has_text(css(".news"), "1 pot can come out") and tab.count(css(".mark")) == 1
  tap_tag(tab, "Celadon beaker")
  expect tab.texts(css(".board li")) == ["Celadon beaker"]
  rewind(tab)
  expect pot_tally(tab) == "0 0 12" and tally(tab) == "70 3 0"
  rewind(tab)
  expect tab.texts(css(".stacks .brick")) == ["38", "34"] and tally(tab) == "71 2 0"
}

test "a finger takes a pot on a phone, and the keys another, and a reload keeps both steps" {
  set_time_limit(4m)
  tab = open_door(address: "/?door=2")
  tab.resize(390, 800)
  for number in large_hole_in_door_2 {
    wiggle_out(tab, number)
    wait(3s)
  }

  (vase, crock) = ("Oribe vase", "Jun blue lidded crock")
  expect count_in_pit(tab) == 0 and not marked_pots(tab).has("Turquoise mug")
  expect marked_pots(tab).has(vase) and marked_pots(tab).has(crock)
  expect not tab.texts(css(".pots .seen")).has(crock)
  tap_tag(tab, vase)
  for _ in 0..20 {
    if not tab.is_focused(pot_button(crock)) { tab.press("tab") }
  }

  tab.press("enter")
  tab.reload()
  expect pot_tally(tab) == "2 0 10"
  tab.click("Rewind")
  wait(1s)
  expect tab.name_of(pot_button(vase)) == "{vase}: Out"
  expect marked_pots(tab).has(crock) and pot_tally(tab) == "1 0 11"
}

test "a hidden pot is taken by its tag, and a press on the brick in front of it is for the brick" {
  set_time_limit(2m)
  tab = open_door_after(2, large_hole_in_door_2)
  tab.resize(390, 800)
  tab.finger_down(css("#door"), -13.0, -12.0)
  tab.finger_up()
  expect tab.count(css(".gauge")) == 1 and pot_tally(tab) == "0 0 12"
  tap_tag(tab, "Jun blue lidded crock")
  expect tab.name_of(pot_button("Jun blue lidded crock")) == "Jun blue lidded crock: Out"
}

test "a pot's note is on the screen and clear of the picture, which keeps its size and its place" {
  set_time_limit(6m)
  tab = open_door()
  _ = undermine(tab)
  for (width, height) in [
    (1280, 800), (390, 800), (800, 390), (667, 375), (320, 560), (768, 1024),
  ] {
    tab.resize(width, height)
    wait(1s)
    picture = [".stage", "#door"].map(it => box_on_page(tab, it))
    choose_pot(tab, "Honey jug")
    expect tab.has_text(css(".note"), "The Honey jug needs an opening")
    expect [".stage", "#door"].map(it => box_on_page(tab, it)) == picture
    for other in [".stage", ".board", ".controls", "aside"] {
      expect not box_on_page(tab, ".note").overlaps(box_on_page(tab, other))
    }

    box = tab.bounding_box(css(".note"))
    expect 0.0 <= box.y <= F64(height) - box.height and 0.0 <= box.x <= F64(width) - box.width
    tab.click("Stop looking at this pot")
    expect tab.count(css(".note p")) == 0
  }
}
