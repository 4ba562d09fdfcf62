import test_tabs { css, open_tab }

with test_tabs

test "the page opens on a door of numbered bricks" {
  tab = open_tab("/")
  expect tab.texts(css(".doorway .brick")) == List.filled_by(76, i => "{i + 1}")
}
