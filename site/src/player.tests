// What a person does with the door, for the page tests.
import test_tabs { BrowserTab, css, open_tab, wait }

// The wall goes at its full speed at 20 frames a second, and the tests have less to draw.
pub fn open_door(address: Str = "/") -> BrowserTab {
  tab = open_tab(address)
  tab.set_frame_rate(20)
  tab
}

pub fn brick_position(tab: BrowserTab, number: Int) -> (F64, F64) {
  transform = tab.attribute(css(".brick[data-number='{number}']"), "transform")
    else panic("it has no transform")
  (x, y) = transform.replace("translate(", "").cut(')').0.cut(' ')
  (x.to_float() else panic("x isn't a number"), y?.to_float() else panic("y isn't a number"))
}

pub fn point_at_brick(tab: BrowserTab, number: Int) {
  (x, y) = brick_position(tab, number)
  tab.point_at(css("#door"), x, y)
}

pub fn hold(tab: BrowserTab, number: Int, time: Duration) {
  point_at_brick(tab, number)
  tab.pointer_down()
  wait(time)
  tab.pointer_up()
}

pub fn is_stacked(tab: BrowserTab, number: Int) -> Bool {
  tab.count(css(".stacks [data-number='{number}']")) == 1
}

pub fn wiggle_out(tab: BrowserTab, number: Int) {
  (x, y) = brick_position(tab, number)
  tab.point_at(css("#door"), x, y)
  tab.pointer_down()
  for turn in 0..80 {
    if is_stacked(tab, number) { break }
    tab.point_at(css("#door"), x + (if turn % 2 == 0 { 6.0 } else { -6.0 }), y)
    wait(150ms)
  }

  tab.pointer_up()
  expect is_stacked(tab, number)
}
