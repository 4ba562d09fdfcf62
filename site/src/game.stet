// The page's state, and the ways in which it changes.
import router
import ./keeping
import ./physics/vector { Vector }
import ./rules/fetching { Fetched, Switch }
import ./rules/knocks
import ./rules/laying { lay_wall }
import ./rules/news
import ./rules/pull
import ./rules/session as sessions { Look, Session }
import ./rules/wall as walls
import ./scene/dust
import ./sound

const doors = 9999
const longest_tap = 250ms
const longest_opening = 5s
const tick_ms = 1000.0 / F64(walls.ticks_a_second)

// The address has the door's number, so a link gives someone else the same door.
type Door = Int where 1 <= it <= doors

live door_in_address: Int = Door.of(router.query("door")?.to_int() else 1) else 1

pub var door = @door_in_address
var session = Session(lay_wall(@door))

// Until the browser has said what it kept, the door is hidden and can't be touched.
pub var is_opening = true
var opened_on = @session.past.shown()

// This goes by the bricks, since pots may be taken for the person before the door is first drawn.
pub live is_as_opened = @wall.bricks == @opened_on.bricks
pub live playback = @session.playback
pub live in_hand = @session.in_hand()
pub live wall = @session.past.shown()
pub live firing = @wall.firing
pub live pots_in_view = @firing.with_fate(:on_shelf).filter(pot => pot.is_in_view(@wall.bricks))
pub live cursor = @session.past.cursor
pub live last_frame = @session.past.frames.size - 1
pub live is_in_past = @session.past.is_in_past()
pub live can_rewind = @session.can_rewind()
pub live is_frozen_in_motion = @is_in_past and @playback == :stopped and not @wall.is_at_rest()

pub live report = news.latest(
  @session.past,
  shows_every_pot: @pots_in_view.size == @firing.pots.size,
  ready: @ways_out.count(it => it is not none),
)

// The way out of each pot that can be taken now.
live can_unload = @session.can_unload()

pub live ways_out: List<Vector?> =
  List.filled_by(@firing.pots.size, i => if @can_unload { @wall.way_out(i) } else { none })

// The index of the brick that's held, if it's resisting.
pub live straining = resisting_brick()

fn resisting_brick() -> Int? {
  if @session.looking?.is_light == true { return none }
  held = try @in_hand
  if pull.feel_of(@wall.grip_on(held)) == :loose { none } else { held }
}

pub fn choose_another_door() {
  another = (@door + Random.below(doors - 1)) % doors + 1
  router.push("?door={another}")
}

task follow_address {
  restart on @door_in_address

  if @door == @door_in_address { return }
  leave()
  @door = @door_in_address
  @session = Session(lay_wall(@door))
  @is_opening = true
}

task open_door {
  run while @is_opening
  restart on @door

  if await keeping.load(@door, @wall.value) is some(kept) { @session = Session.resume(kept) }
  @opened_on = @wall
  @is_opening = false
}

// Storage that never answers mustn't stop the toy.
task give_up_opening {
  run while @is_opening
  restart on @door

  await sleep(longest_opening)
  keeping.give_up()
  @is_opening = false
}

live to_keep = @session.to_keep()
pub live is_pulling = @session.holding is not none

// A fall that goes on after a Replay is in the save already, and `to_keep` would take it out.
task keep_door {
  run while not @is_opening and not @session.is_settling()
  restart on @to_keep, @is_pulling

  keeping.keep(@to_keep, if @is_pulling { :person } else { :time })
}

fn leave() {
  if not @is_opening { keeping.keep_at_once(@session.as_left()) }
}

// A phone may close a hidden page without telling it.
task keep_on_leaving {
  loop {
    await Window.wait_for(["pagehide", "visibilitychange"])
    leave()
  }
}

// A finger takes hold only once it's been down for too long to be a tap.
pub action touch(index: Int) {
  restart if running

  if @is_opening { return }
  @session.touch(index)
  await sleep(longest_tap + 1ms)
  if @session.looking == Look { brick: index, is_light: true } { grab(index) }
}

pub fn grab(index: Int) {
  if not @is_opening { @session.grab(index) }
}

pub fn unload(pot: Int) -> Vector? {
  foot = try @session.unload(pot)
  keeping.keep(@to_keep, :person)
  foot
}

pub fn fetch(switch: Switch) -> List<Fetched> {
  fetched = fetching.fetch(edit @session, switch)
  if not fetched.is_empty() {
    keeping.keep(@to_keep, if switch == :just_turned_on { :person } else { :switch })
  }

  fetched
}

pub fn rock(change: F64) { @session.rock(change) }
pub fn let_go() { @session.let_go() }
pub fn rewind() { @session.rewind() }
pub fn replay_or_pause() { @session.replay_or_pause() }
pub fn scrub(frame: Int) { @session.scrub(frame) }

// Winding either way raises no dust and makes no sound.
fn tick() {
  if @playback != :stopped { return @session.tick() }
  before = @session.past.shown()
  was_held = @session.holding?.brick
  @session.tick()
  for knock in knocks.between(before, @wall) {
    dust.raise(knock)
    sound.knock(knock)
  }

  held = was_held else return
  if @wall.bricks[held].drawn > before.bricks[held].drawn { sound.grind(before.grip_on(held)) }
}

pub live is_moving = @session.is_moving()

task keep_time {
  run while @is_moving

  var last_time = await Window.next_frame()

  // Starting half a tick ahead keeps a 60 Hz screen from wavering between no ticks and two.
  var owed_ms = tick_ms / 2.0
  loop {
    now = await Window.next_frame()

    // A slow device sees the wall in slow motion, and doesn't fall further and further behind.
    owed_ms += min(now - last_time, 3.0 * tick_ms)
    last_time = now
    while owed_ms >= tick_ms and @is_moving {
      tick()
      @session.feel_again()
      owed_ms -= tick_ms
    }
  }
}

// A button that's released in another window is never reported.
task let_go_on_leaving {
  loop {
    await Window.wait_for(["blur"])
    let_go()
  }
}
