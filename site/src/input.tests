import test_tabs { css, wait }
import ./player { brick_position, hold, is_stacked, open_door, point_at_brick }

with test_tabs

test "a pinned brick can be chosen, wiggled out and rewound with the keys alone" {
  set_time_limit(2m)
  tab = open_door()
  for key in ["tab", "right"] { tab.press(key) }
  expect tab.texts(css(".gauge b")) == ["Brick 43"]
  for key in ["down", "space"] { tab.press(key) }
  wait(500ms)
  expect tab.texts(css(".gauge b, .gauge strong")) == ["Brick 37", "Pinned: wiggle it"]
  expect tab.count(css(".doorway .brick")) == 76
  for turn in 0..40 {
    if is_stacked(tab, 37) { break }
    tab.press(if turn % 2 == 0 { "left" } else { "right" })
    wait(150ms)
  }

  expect is_stacked(tab, 37)
  tab.press("r")
  wait(2s)
  expect tab.count(css(".doorway .brick")) == 76
}

test "a brick that's held by the keys is let go by Space, Escape, leaving the door or asking for help" {
  set_time_limit(2m)
  tab = open_door()
  for key in ["tab", "right", "space"] { tab.press(key) }
  expect tab.count(css(".holding")) == 1
  tab.press(each("space", "escape", "tab", "?"))
  expect tab.count(css(".holding")) == 0
}

test "a second finger neither takes a brick nor lets go of the first" {
  set_time_limit(2m)
  tab = open_door()
  (first, second) = (brick_position(tab, 38), brick_position(tab, 28))
  tab.finger_down(css("#door"), first.0, first.1)
  tab.finger_down(css("#door"), second.0, second.1, finger: 2)
  tab.finger_up(finger: 2)
  wait(1s)
  expect is_stacked(tab, 38) and tab.count(css(".doorway .brick")) == 75
}

test "a rewind in the middle of a pull lets go, and puts the brick back" {
  set_time_limit(2m)
  tab = open_door()
  point_at_brick(tab, 38)
  tab.pointer_down()
  wait(300ms)
  expect tab.texts(css(".sticking-out .brick")) == ["38"]
  tab.press("r")
  wait(2s)
  expect tab.count(css(".doorway .brick")) == 76
}

test "the pointer can take over from a brick that the keys are holding" {
  set_time_limit(2m)
  tab = open_door()
  for key in ["tab", "right", "down", "space"] { tab.press(key) }
  hold(tab, 38, 1s)
  expect tab.texts(css(".stacks .brick")) == ["38"] and tab.count(css(".holding")) == 0
}

test "random presses after a pull lose no brick" {
  set_time_limit(4m)
  tab = open_door()
  hold(tab, 38, 1s)
  tab.run_random_steps(25)
  numbers = tab.texts(css(".brick")).filter_map(it => it.to_int()).sorted()
  expect numbers.size > 60 and numbers == List.filled_by(numbers.size, i => i + 1)
}

test "Left and Right go along a course, and on from its ends" {
  set_time_limit(2m)
  tab = open_door()
  for key in ["tab", "right"] { tab.press(key) }
  for (key, numbers) in [("right", [44, 45, 46]), ("left", [45, 44, 43])] {
    for number in numbers {
      tab.press(key)
      expect tab.texts(css(".gauge b")) == ["Brick {number}"]
    }
  }
}

test "R takes back one pull, even if it's held down until it repeats" {
  set_time_limit(2m)
  tab = open_door()
  for number in [38, 28] { hold(tab, number, 1s) }
  tab.key_down("r")
  tab.key_repeat("r")
  tab.key_up("r")
  wait(2s)
  expect tab.texts(css(".stacks .brick")) == ["38"]
}

test "holding down a key that gives a command does just what a press of it does" {
  set_time_limit(3m)
  key = each("r", "p", "space", "enter")
  [pressed, held] = [0, 1].map(repeats => {
    tab = open_door(browser: "{repeats}")
    for number in [38, 28, 75] { hold(tab, number, 200ms) }
    tab.press("r")
    wait(1s)
    tab.key_down(key)
    for _ in 0..repeats { tab.key_repeat(key) }
    tab.key_up(key)
    wait(1s)
    outcome = tab.screen()
    tab.close()
    outcome
  }) else panic("there are two tries")

  expect held == pressed
}
