// Compares the gauge with the contacts of a wall that has had the same pull.
import test_tabs { BrowserTab, css, wait }
import ./player { hold, is_stacked, open_door, point_at_brick }
import ./rules/laying { lay_wall }
import ./rules/samples { pull_out }
import ./rules/wall { Wall }

fn expect_reading(tab: BrowserTab, twin: Wall, index: Int) {
  var carried = 0.0, grip = 0.0
  for it in twin.contacts {
    if it.first == index { carried += max(-it.thrust().y, 0.0) }
    if it.second == index { carried += max(it.thrust().y, 0.0) }
    if it.first == index or it.second == index { grip += 0.7 * it.force.pressure }
  }

  feel = if grip >= 15.0 {
    "Pinned: wiggle it"
  } else if grip > 13.0 {
    "Drags hard: wiggle it"
  } else if grip > 6.0 {
    "Drags"
  } else {
    "Slides freely"
  }

  expect tab.texts(css(".gauge p")) == [
    "Brick {index + 1} {feel}",
    "Carries {kilograms(carried)}, and takes {kilograms(grip)} to pull",
  ]
}

fn expect_readings(tab: BrowserTab, twin: Wall, indexes: [Int]) {
  for index in indexes {
    point_at_brick(tab, index + 1)
    expect_reading(tab, twin, index)
  }
}

test "the gauge has the new loads after a fall, and the old ones after a rewind" with test_tabs {
  set_time_limit(4m)
  laid = lay_wall(138)
  var fallen = copy laid
  expect pull_out(edit fallen, 20, wiggles: false) is not none
  fallen.settle(600)
  changed = fallen.bricks
    .filter(
      it => it.place == :pit
        or (it.place == :doorway
          and (fallen.grip_on(it.index()) - laid.grip_on(it.index())).abs() > 4000)
    )
    .map(it => it.index())
  expect changed.size > 5

  tab = open_door(address: "/?door=138")
  hold(tab, 21, 4s)
  wait(2s)
  expect_readings(tab, fallen, changed)
  tab.click("Rewind")
  wait(3s)
  expect_readings(tab, laid, changed)
}

fn kilograms_carried(tab: BrowserTab) -> F64 {
  figures = tab.texts(css(".figures"))
  figures[0].replace("Carries ", "").cut(' ').0.to_float() else panic("it isn't a number")
}

test "the gauge falls as a laden brick is wiggled, and Rewind restores it" with test_tabs {
  set_time_limit(2m)
  tab = open_door()
  for key in ["tab", "right", "down", "space"] { tab.press(key) }
  (untouched, carried) = (tab.texts(css(".gauge p")), kilograms_carried(tab))
  for turn in 0..40 {
    if kilograms_carried(tab) < carried / 2.0 { break }
    tab.press(if turn % 2 == 0 { "left" } else { "right" })
    wait(100ms)
  }

  expect kilograms_carried(tab) < carried / 2.0
  expect tab.texts(css(".sticking-out .brick")) == ["37"]
  tab.press("r")
  wait(2s)
  expect tab.texts(css(".gauge p")) == untouched
}

test "a brick that drags comes out within five seconds, or the gauge says to wiggle"
    with test_tabs {
  set_time_limit(2m)
  tab = open_door(address: "/?door=11")
  point_at_brick(tab, 59)
  tab.pointer_down()
  says_to_wiggle = tab.has_text(css(".gauge strong"), "wiggle")
  wait(5s)
  expect says_to_wiggle or is_stacked(tab, 59)
}
