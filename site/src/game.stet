// The page's state, and the ways in which it changes.
import ./rules/hand { Hand }
import ./rules/laying { lay_wall }
import ./rules/wall as walls

const tick_ms = 1000.0 / F64(walls.ticks_a_second)

pub var wall = lay_wall(1)
pub var holding: Hand? = none

pub fn grab(index: Int) {
  if @holding is not none or @wall.bricks[index].place == :stack { return }
  @holding = Hand(@wall.bricks[index])
}

pub fn rock(change: F64) {
  if edit @holding is some(it) { it.rock(change) }
}

pub fn let_go() { @holding = none }

fn tick() {
  @wall.tick(@holding)
  if edit @holding is some(it) { it.tick() }
  if @holding?.brick is some(index) and @wall.bricks[index].place == :stack { let_go() }
}

task keep_time {
  run while @holding is not none or not @wall.is_at_rest()

  var last_frame = await Window.next_frame()

  // Starting half a tick ahead keeps a 60 Hz screen from wavering between no ticks and two.
  var owed_ms = tick_ms / 2.0
  loop {
    now = await Window.next_frame()

    // A slow device sees the wall in slow motion, and doesn't fall further and further behind.
    owed_ms += min(now - last_frame, 3.0 * tick_ms)
    last_frame = now
    while owed_ms >= tick_ms {
      tick()
      owed_ms -= tick_ms
    }
  }
}

// A button that's released in another window is never reported.
task let_go_on_leaving {
  loop {
    await Window.wait_for(["blur"])
    let_go()
  }
}
