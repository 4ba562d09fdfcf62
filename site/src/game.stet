// The page's state, and the ways in which it changes.
import router
import ./rules/hand { Hand }
import ./rules/history { History }
import ./rules/knocks
import ./rules/laying { lay_wall }
import ./rules/news
import ./rules/pots
import ./rules/pull
import ./rules/wall as walls
import ./scene/dust
import ./sound

const doors = 9999
const tick_ms = 1000.0 / F64(walls.ticks_a_second)

pub type Playback = stopped | rewinding(to: Int) | replaying

// The address has the door's number, so a link gives someone else the same door.
type Door = Int where 1 <= it <= doors

live door_in_address: Int = Door.of(router.query("door")?.to_int() else 1) else 1

pub var door = @door_in_address
var past = History(lay_wall(@door))
pub var playback = Playback.stopped
pub var holding: Hand? = none

// The ticks for which a replay has shown its frame.
var ticks_on_frame = 0

pub live wall = @past.shown()
pub live firing = pots.load_kiln(@door)
pub live pots_in_view = @firing.filter(pot => pot.is_in_view(@wall.bricks))
pub live cursor = @past.cursor
pub live last_frame = @past.frames.size - 1
pub live is_in_past = @past.is_in_past()
pub live is_frozen_in_motion = @is_in_past and @playback == :stopped and not @wall.is_at_rest()

live before_pull = @past.frames[@past.mark_before(@cursor)].wall
pub live report = news.report(@before_pull, @wall, shows_every_pot: @pots_in_view == @firing)

// The index of the brick that's held, if it's resisting.
pub live straining = resisting_brick()

fn resisting_brick() -> Int? {
  held = try @holding?.brick
  if pull.feel_of(@wall.grip_on(held)) == :loose { none } else { held }
}

// A second Rewind goes on from where the first one will stop.
live rewind_start = if @playback is :rewinding(to) { to } else { @cursor }
pub live can_rewind = @rewind_start > 0

pub fn choose_another_door() {
  another = (@door + Random.below(doors - 1)) % doors + 1
  router.push("?door={another}")
}

task follow_address {
  restart on @door_in_address

  if @door == @door_in_address { return }
  let_go()
  @playback = :stopped
  @door = @door_in_address
  @past = History(lay_wall(@door))
}

pub fn grab(index: Int) {
  if @playback is :rewinding(_) or @wall.bricks[index].place == :stack { return }
  @playback = :stopped
  @past.mark()
  @holding = Hand(@wall.bricks[index])
}

pub fn rock(change: F64) {
  if edit @holding is some(it) { it.rock(change) }
}

pub fn let_go() { @holding = none }

pub fn rewind() {
  let_go()
  @playback = :rewinding(@past.mark_before(@rewind_start))
}

pub fn replay_or_pause() {
  @playback = if @is_in_past and @playback != :replaying { :replaying } else { :stopped }
}

pub fn scrub(frame: Int) {
  let_go()
  @playback = :stopped
  @past.seek(frame.clamp(0, @last_frame))
}

fn tick() {
  match @playback {
    :stopped => move_bricks()
    :rewinding(to) => wind_back(to)
    :replaying => wind_forward()
  }
}

fn move_bricks() {
  before = @past.shown()
  @past.tick(@holding)
  for knock in knocks.between(before, @wall) {
    dust.raise(knock)
    sound.knock(knock)
  }

  if edit @holding is some(it) { it.tick() }
  held = @holding?.brick else return
  if @wall.bricks[held].drawn > before.bricks[held].drawn { sound.grind(before.grip_on(held)) }
  if @wall.bricks[held].place == :stack { let_go() }
}

// A long rewind starts fast, and slows as the bricks come home.
fn wind_back(to: Int) {
  @past.seek(@cursor - (@cursor - to).ceil_div(50))
  if @cursor == to { @playback = :stopped }
}

fn wind_forward() {
  @ticks_on_frame = (@ticks_on_frame + 1) % history.ticks_a_frame
  if @ticks_on_frame == 0 { @past.seek(@cursor + 1) }
  if not @is_in_past { @playback = :stopped }
}

live is_moving =
  @playback != :stopped or @holding is not none or not (@is_in_past or @wall.is_at_rest())

task keep_time {
  run while @is_moving

  var last_time = await Window.next_frame()

  // Starting half a tick ahead keeps a 60 Hz screen from wavering between no ticks and two.
  var owed_ms = tick_ms / 2.0
  loop {
    now = await Window.next_frame()

    // A slow device sees the wall in slow motion, and doesn't fall further and further behind.
    owed_ms += min(now - last_time, 3.0 * tick_ms)
    last_time = now
    while owed_ms >= tick_ms and @is_moving {
      tick()
      owed_ms -= tick_ms
    }
  }
}

// A button that's released in another window is never reported.
task let_go_on_leaving {
  loop {
    await Window.wait_for(["blur"])
    let_go()
  }
}
