// A door's past, kept as whole walls. Going back shows a wall that was saved, with its speeds and
// its forces, so nothing is worked out again and nothing can drift.
import ../physics/vector { Vector }
import ./hand { Hand }
import ./wall { Wall, are_same_bricks }

pub const ticks_a_frame = 2

// The oldest frames that aren't checkpoints are dropped once there are more than this, which is 20
// seconds.
const most_between_checkpoints = 600

// A checkpoint is the moment before a pull began, or a pot was taken. A frame is by the switch if
// it's the moment after the switch took a pot.
pub data Frame { wall: Frozen<Wall>, is_checkpoint: Bool = false, is_by_switch: Bool = false }

pub type History {
  pub readonly frames: List<Frame>,
  // The index of the frame that's shown.
  pub readonly cursor: Int,
  // Whether the last frame is the one that `pause` added.
  pub readonly ends_on_pause: Bool = false,
  ticks_in_last_frame: Int,
}
  claim 0 <= @cursor < @frames.size
  claim @frames[0].is_checkpoint
  // Every moment has the bricks that the door was laid with.
  claim every frame in @frames { are_same_bricks(frame.wall.bricks, @frames[0].wall.bricks) }
  // And its pots. One that's out or broken stays so at every later moment, as does a result.
  claim every frame in @frames {
    identical(frame.wall.firing.pots, @frames[0].wall.firing.pots)
  }
  claim is_in_order(@frames)
  claim if @ends_on_pause { repeats_a_moving_wall(@frames) }

spec fn repeats_a_moving_wall(frames: [Frame]) -> Bool {
  frames.size >= 2
    and identical(frames[frames.size - 1], Frame { wall: frames[frames.size - 2].wall })
    and not frames[frames.size - 1].wall.is_at_rest()
}

pub spec fn is_in_order(frames: [Frame]) -> Bool {
  every later in 0..frames.size {
    every earlier in 0..later {
      frames[later].wall.firing.can_follow(frames[earlier].wall.firing)
    }
  }
}

// The walls that Rewind goes back to.
pub spec fn checkpoints(frames: [Frame]) -> [Frame] { frames.filter(frame => frame.is_checkpoint) }

pub fn History.new(take start: Wall) -> History {
  claim identical(result.shown().value, start)

  History {
    frames: [Frame { wall: Frozen.of(start), is_checkpoint: true }],
    cursor: 0,
    ticks_in_last_frame: 0,
  }
}

pub fn History.of(take frames: List<Frame>, cursor: Int) -> History {
  proved require 0 <= cursor < frames.size and frames[0].is_checkpoint
  proved require every frame in frames { are_same_bricks(frame.wall.bricks, frames[0].wall.bricks) }
  proved require every frame in frames {
    identical(frame.wall.firing.pots, frames[0].wall.firing.pots)
  }

  proved require is_in_order(frames)

  History { frames, cursor, ticks_in_last_frame: ticks_a_frame }
}

pub fn History.shown(self) -> Frozen<Wall> { @frames[@cursor].wall }
pub fn History.present(self) -> Frame { @frames[@frames.size - 1] }
pub fn History.is_in_past(self) -> Bool { @cursor < @frames.size - 1 }

// The index of the frame in which the wall last moved on. A pause takes it no further.
pub fn History.furthest(self) -> Int {
  @frames.size - (if @ends_on_pause { 2 } else { 1 })
}

// The index of the latest checkpoint before this one, or else 0.
pub fn History.checkpoint_before(self, index: Int) -> Int {
  require 0 <= index < @frames.size

  claim 0 <= result <= max(index - 1, 0) and @frames[result].is_checkpoint
  claim every later in result + 1..index { not @frames[later].is_checkpoint }

  @frames[..index].find_last_where(frame => frame.is_checkpoint) else 0
}

// The index of the frame that's shown, or of the one before the pots that the switch took to reach
// it.
pub fn History.before_switch(self) -> Int {
  @frames[..@cursor + 1].find_last_where(frame => not frame.is_by_switch) else 0
}

pub fn History.seek(edit self, index: Int) {
  require 0 <= index < @frames.size

  claim identical(@frames, old @frames) and @cursor == index
  claim identical(@shown(), @frames[index].wall)

  @cursor = index
}

// Begins a pull from the moment that's shown, and forgets what came after it.
pub fn History.make_checkpoint(edit self) {
  claim identical(@shown(), old @shown())
  claim @cursor == old @cursor and @frames.size == @cursor + 1 and @frames[@cursor].is_checkpoint
  claim identical(@frames[..@cursor], (old @frames)[..@cursor])

  @ends_on_pause = false
  @frames.truncate(@cursor + 1)
  @frames[@cursor].is_checkpoint = true
}

// Takes a pot out in one step from the moment that's shown, and forgets what came after that.
pub fn History.take_pot(edit self, pot: Int, is_by_switch: Bool) -> Vector? {
  require 0 <= pot < @shown().firing.fates.size

  var next = @shown().value
  foot = try next.take_pot(pot)
  @make_checkpoint()
  @frames.push(Frame { wall: Frozen.of(next), is_by_switch })
  @cursor += 1
  @ticks_in_last_frame = ticks_a_frame
  foot
}

// Time stands still in the past.
pub fn History.tick(edit self, hand: Hand?) {
  // However long a collapse goes on, no checkpoint is changed or lost.
  claim identical(checkpoints(@frames), checkpoints(old @frames))
  claim if old @is_in_past() { identical(self, old self) }
  claim if not old @is_in_past() { @shown().is_fairly_pulled((old @shown()).value, hand) }

  if @is_in_past() { return }
  @ends_on_pause = false
  var next = @frames[@cursor].wall.value
  next.tick(hand)
  frame = Frame { wall: Frozen.of(next) }
  if @frames[@cursor].is_checkpoint or @ticks_in_last_frame >= ticks_a_frame {
    thin_out(edit @frames)
    @frames.push(frame)
    @cursor = @frames.size - 1
    @ticks_in_last_frame = 1
  } else {
    @frames[@cursor] = frame
    @ticks_in_last_frame += 1
  }
}

// Puts a moving present into the past, where time stands still, by adding the same wall after it.
pub fn History.pause(edit self) {
  require not @is_in_past() and not @shown().is_at_rest()

  claim @cursor == old @cursor
  claim identical(@frames, old @frames + [Frame { wall: old @shown() }])

  @frames.push(Frame { wall: @shown() })
  @ends_on_pause = true
}

fn thin_out(edit frames: List<Frame>) {
  claim identical(checkpoints(frames), checkpoints(old frames))

  if frames.count(frame => not frame.is_checkpoint) < most_between_checkpoints { return }
  oldest = frames.find_where(frame => not frame.is_checkpoint) else return
  _ = frames.remove(oldest)
}
