// Runs the wall's time for as long as anything is moving, with its dust and its sounds.
import ./game
import ./rules/knocks
import ./rules/wall
import ./scene/dust
import ./sound

const tick_ms = 1000.0 / F64(wall.ticks_a_second)

task keep_time {
  run while game.is_moving

  var last_time = await Window.next_frame()

  // Starting half a tick ahead keeps a 60 Hz screen from wavering between no ticks and two.
  var owed_ms = tick_ms / 2.0
  loop {
    now = await Window.next_frame()

    // A slow device sees the wall in slow motion, and doesn't fall further and further behind.
    owed_ms += min(now - last_time, 3.0 * tick_ms)
    last_time = now
    while owed_ms >= tick_ms and game.is_moving {
      tick()
      game.feel_again()
      owed_ms -= tick_ms
    }
  }
}

// Winding either way raises no dust and makes no sound.
fn tick() {
  if game.playback != :stopped { return game.tick() }
  before = game.session.past.shown()
  was_held = game.session.holding?.brick
  game.tick()
  for knock in knocks.between(before, game.wall) {
    dust.raise(knock)
    sound.knock(knock)
  }

  held = was_held else return
  if game.wall.bricks[held].drawn > before.bricks[held].drawn { sound.grind(before.grip_on(held)) }
}
