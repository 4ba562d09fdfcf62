// What a person does with the door, for the page tests.
import test_tabs { BrowserTab, becomes_true, css, open_tab, wait }
import ./reading { count_in_pit, placements, pot_tally, marked_pots }
import ./rules/archive { Archive }
import ./rules/samples { save_of, session_after }

// The wall goes at its full speed at 20 frames a second, and the tests have less to draw.
const frame_rate = 20

pub fn open_door(address: Str = "/", browser: Str = "tab") -> BrowserTab {
  tab = open_tab(address, browser: browser)
  tab.set_frame_rate(frame_rate)
  tab
}

pub fn visit(tab: BrowserTab, door: Int) {
  tab.visit("/?door={door}")
  tab.set_frame_rate(frame_rate)
}

// The rules pull these bricks, which is much quicker than the page, and the page loads their save.
pub fn open_door_after(door: Int, numbers: [Int]) -> BrowserTab {
  tab = open_door(address: "/?door={door}")
  tab.store_file("door/{door}", Archive.of(save_of(session_after(door, numbers)), none).to_bytes())
  tab.reload()
  tab.set_frame_rate(frame_rate)
  expect tab.count(css(".stacks .brick")) == numbers.size
  tab
}

pub fn pot_button(title: Str) -> Text { css(".pots [aria-label^='{title}:']") }
pub fn choose_pot(tab: BrowserTab, title: Str) { tab.click(pot_button(title)) }

pub fn take_every_pot(tab: BrowserTab) {
  for title in marked_pots(tab) { choose_pot(tab, title) }
  expect pot_tally(tab) == "12 0 0"
  wait(2s)
}

pub fn brick_position(tab: BrowserTab, number: Int) -> (F64, F64) {
  transform = tab.attribute(css(".brick[data-number='{number}']"), "transform")
    else panic("it has no transform")
  (x, y) = transform.replace("translate(", "").cut(')').0.cut(' ')
  (x.to_float() else panic("x isn't a number"), y?.to_float() else panic("y isn't a number"))
}

pub fn point_at_brick(tab: BrowserTab, number: Int) {
  (x, y) = brick_position(tab, number)
  tab.point_at(css("#door"), x, y)
}

pub fn hold(tab: BrowserTab, number: Int, time: Duration) {
  point_at_brick(tab, number)
  tab.pointer_down()
  wait(time)
  tab.pointer_up()
}

// The centimeters of the picture that one of the screen's pixels covers.
pub fn pixel(tab: BrowserTab) -> F64 { 300.0 / tab.bounding_box(css("#door")).width }

// The finger slips to the right by `slip` pixels.
pub fn touch(tab: BrowserTab, number: Int, time: Duration, slip: F64 = 0.0) {
  (x, y) = brick_position(tab, number)
  tab.finger_down(css("#door"), x, y)
  if slip != 0.0 { tab.finger_move(css("#door"), x + slip * pixel(tab), y) }
  wait(time)
  tab.finger_up()
}

pub fn is_stacked(tab: BrowserTab, number: Int) -> Bool {
  tab.count(css(".stacks [data-number='{number}']")) == 1
}

pub fn wiggle_out(tab: BrowserTab, number: Int) {
  (x, y) = brick_position(tab, number)
  tab.point_at(css("#door"), x, y)
  tab.pointer_down()
  for turn in 0..80 {
    if is_stacked(tab, number) { break }
    tab.point_at(css("#door"), x + (if turn % 2 == 0 { 6.0 } else { -6.0 }), y)
    wait(150ms)
  }

  tab.pointer_up()
  expect is_stacked(tab, number)
}

// This is long enough for any wall that isn't collapsing.
pub fn rest() { wait(4s) }

pub fn pull_and_rest(tab: BrowserTab, numbers: [Int]) {
  for number in numbers {
    wiggle_out(tab, number)
    rest()
  }
}

// The ending's card has a Rewind too.
pub fn press_rewind(tab: BrowserTab) { tab.click(css(".controls button", text: "Rewind")) }

pub fn rewind(tab: BrowserTab) {
  press_rewind(tab)
  wait(3s)
}

// Takes out a course until one pull brings down more than ten bricks. Gives the bricks' placements
// before that pull, and how many were in the pit by then.
pub fn undermine(tab: BrowserTab) -> (List<Text>, Int) {
  for number in [43, 45, 41, 44, 42] {
    (standing, fallen) = (placements(tab), count_in_pit(tab))
    wiggle_out(tab, number)
    wait(5s)
    if count_in_pit(tab) > fallen + 10 { return (standing, fallen) }
  }

  panic("the wall never let go")
}

// In door 138, a steady pull on brick 21 takes three seconds, and then three others fall.
pub fn start_a_fall(tab: BrowserTab) {
  point_at_brick(tab, 21)
  tab.pointer_down()
  expect becomes_true(5s, () => count_in_pit(tab) > 0)
  tab.pointer_up()
  earlier = placements(tab)
  wait(50ms)
  expect placements(tab) != earlier
}
