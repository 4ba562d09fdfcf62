import test_tabs { css }
import ./player { open_door }

test "the help opens at its top on a phone, though it's longer than the screen" with test_tabs {
  set_time_limit(2m)
  tab = open_door()
  tab.resize(390, 800)
  tab.click("Help")
  expect tab.bounding_box(css("dialog h2")).y > 0.0 and tab.has_text(css("dialog"), "Take a pot")
  expect tab.has_text(css("dialog"), "Take pots for me")
  expect tab.has_text(css("dialog"), "Turning it on in the past")
}

test "? opens the help from the door, and its button closes it" with test_tabs {
  set_time_limit(2m)
  tab = open_door()
  tab.press_in(css("#door"), "?")
  expect tab.texts(css("dialog h2")) == ["How to open a kiln"]
  tab.click("Back to the kiln")
  expect tab.count(css("dialog")) == 0
}
