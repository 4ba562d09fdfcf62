import test_tabs { BrowserTab, css, wait }
import ../player { choose_pot, open_door, undermine }
import ../reading { pot_tally }
import ../rules/pots { Form }

test "every shard comes to lie on its shelf, in its own pot's place" {
  for shard in shatter(Pot { form: each(Form.all), glaze: :plum, foot: Vector {} }) {
    bounds = shard.outline.placed(shard.resting, angle: shard.angle).bounds()
    expect bounds.bottom.is_near(0.0, 0.001) and -15.0 < bounds.left and bounds.right < 15.0
  }
}

fn broken(tab: BrowserTab) -> List<Text> {
  pots.load_kiln(1)
    .map(it => it.title())
    .filter(it => tab.count(css(".broken[data-pot='{it}']")) == 1)
}

test "a collapse shatters pots, Rewind mends them, and Replay and a reload have the same ones broken"
    with test_tabs {
  set_time_limit(6m)
  tab = open_door()
  _ = undermine(tab)
  lost = broken(tab)
  expect lost.has("Jun blue goblet") and lost.has("Tenmoku vase")
  expect pots.load_kiln(1)[..4].all(it => not lost.has(it.title()))
  expect pot_tally(tab) == "0 {lost.size} {12 - lost.size}"
  expect tab.count(css(".shelves .pot")) == 12 - lost.size
    and tab.count(css(".bursting")) == lost.size
  expect lost.all(it => tab.has_text(css(".news"), it))
  choose_pot(tab, "Tenmoku vase")
  expect tab.has_text(css(".note"), "is broken") and tab.count(css(".board li")) == 0

  tab.click("Rewind")
  wait(3s)
  expect broken(tab) == [] and pot_tally(tab) == "0 0 12" and tab.count(css(".shelves .pot")) == 12
  tab.click("Replay")
  wait(12s)
  expect broken(tab) == lost
  tab.reload()
  expect broken(tab) == lost and tab.count(css(".bursting")) == 0
}
