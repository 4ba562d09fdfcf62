// The page's state, and the ways in which it changes.
import ./address
import ./physics/vector { Vector }
import ./rules/in_view { is_in_view }
import ./rules/switch { Taken, Setting }
import ./rules/history { History }
import ./rules/laying { lay_wall }
import ./rules/pull
import ./rules/session as sessions { Look, Session }

const longest_tap = 250ms

pub var door = address.door
pub var session = Session(lay_wall(@door))

// Until the browser has said what it kept, the door is hidden and can't be touched.
pub var is_loading = true
var loaded_wall = @session.past.shown()

// This goes by the bricks, since pots may be taken for the person before the door is first drawn.
pub live is_as_loaded = @wall.bricks == @loaded_wall.bricks
pub live playback = @session.playback
pub live in_hand = @session.in_hand()
pub live is_pulling = @session.holding is not none
pub live is_moving = @session.is_moving()
pub live wall = @session.past.shown()
pub live firing = @wall.firing
pub live pots_in_view = @firing.with_fate(:on_shelf).filter(pot => is_in_view(pot, @wall.bricks))
pub live cursor = @session.past.cursor
pub live last_frame = @session.past.frames.size - 1
pub live is_in_past = @session.past.is_in_past()
pub live can_rewind = @session.can_rewind()
pub live is_frozen_in_motion = @is_in_past and @playback == :stopped and not @wall.is_at_rest()

live can_take_pot = @session.can_take_pot()

// The way out of each pot that can be taken now.
pub live ways_out: List<Vector?> =
  List.filled_by(@firing.pots.size, i => if @can_take_pot { @wall.way_out(i) } else { none })

// The index of the brick that's held, if it's resisting.
pub live straining = resisting_brick()

fn resisting_brick() -> Int? {
  if @session.looking?.is_light == true { return none }
  held = try @in_hand
  if pull.feel_of(@wall.grip_on(held)) == :loose { none } else { held }
}

pub fn begin_loading(number: Int) {
  @door = number
  @session = Session(lay_wall(number))
  @is_loading = true
}

pub fn finish_loading(take kept: History?) {
  if take kept is some(past) { @session = Session.resume(past) }
  @loaded_wall = @wall
  @is_loading = false
}

// A finger takes hold only once it's been down for too long to be a tap.
pub action touch(index: Int) {
  restart if running

  if @is_loading { return }
  @session.touch(index)
  await sleep(longest_tap + 1ms)
  if @session.looking == Look { brick: index, is_light: true } { grab(index) }
}

pub fn grab(index: Int) {
  if not @is_loading { @session.grab(index) }
}

pub fn take_pot(pot: Int) -> Vector? { @session.take_pot(pot) }
pub fn run_switch(setting: Setting) -> List<Taken> { switch.take_pots(edit @session, setting) }
pub fn rock(change: F64) { @session.rock(change) }
pub fn let_go() { @session.let_go() }
pub fn rewind() { @session.rewind() }
pub fn replay_or_pause() { @session.replay_or_pause() }
pub fn scrub(frame: Int) { @session.scrub(frame) }
pub fn tick() { @session.tick() }
pub fn feel_again() { @session.feel_again() }

// A button that's released in another window is never reported.
task let_go_on_leaving {
  loop {
    await Window.wait_for(["blur"])
    let_go()
  }
}
