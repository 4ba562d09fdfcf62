// A door's past, kept as whole walls. Going back shows a wall that was saved, with its speeds and
// its forces, so nothing is worked out again and nothing can drift.
import ../physics/vector { Vector }
import ./hand { Hand }
import ./wall { Wall, are_same_bricks }

pub const ticks_a_frame = 2

// The oldest frames that aren't marks are dropped once there are more than this, which is 20
// seconds.
const most_unmarked = 600

// A mark is the moment before a pull began, or a pot was taken. A frame is fetched if it's the
// moment after a pot was taken for the person, and not by them.
pub data Frame { wall: Frozen<Wall>, is_mark: Bool = false, is_fetched: Bool = false }

// The other frames are only the motion in between.
pub fn Frame.is_worth_keeping(self) -> Bool { @is_mark or @wall.is_at_rest() }

pub type History {
  pub readonly frames: List<Frame>,
  // The index of the frame that's shown.
  pub readonly cursor: Int,
  ticks_in_last_frame: Int,
}
  claim 0 <= @cursor < @frames.size
  claim @frames[0].is_mark
  // Every moment has the bricks that the door was laid with.
  claim every frame in @frames { are_same_bricks(frame.wall.bricks, @frames[0].wall.bricks) }
  // And its pots. One that's out or broken stays so at every later moment, as does a result.
  claim every frame in @frames {
    identical(frame.wall.firing.pots, @frames[0].wall.firing.pots)
  }
  claim is_in_order(@frames)

pub spec fn is_in_order(frames: [Frame]) -> Bool {
  every later in 0..frames.size {
    every earlier in 0..later {
      frames[later].wall.firing.can_follow(frames[earlier].wall.firing)
    }
  }
}

// The walls that Rewind goes back to.
pub spec fn marks(frames: [Frame]) -> [Frame] { frames.filter(frame => frame.is_mark) }

pub fn History.new(take start: Wall) -> History {
  claim identical(result.shown().value, start)

  History {
    frames: [Frame { wall: Frozen.of(start), is_mark: true }],
    cursor: 0,
    ticks_in_last_frame: 0,
  }
}

pub fn History.of(take frames: List<Frame>, cursor: Int) -> History {
  proved require 0 <= cursor < frames.size and frames[0].is_mark
  proved require every frame in frames { are_same_bricks(frame.wall.bricks, frames[0].wall.bricks) }
  proved require every frame in frames {
    identical(frame.wall.firing.pots, frames[0].wall.firing.pots)
  }

  proved require is_in_order(frames)

  History { frames, cursor, ticks_in_last_frame: ticks_a_frame }
}

pub fn History.shown(self) -> Frozen<Wall> { @frames[@cursor].wall }
pub fn History.present(self) -> Frame { @frames[@frames.size - 1] }
pub fn History.is_in_past(self) -> Bool { @cursor < @frames.size - 1 }

// The index of the latest mark before this one, or else 0.
pub fn History.mark_before(self, index: Int) -> Int {
  require 0 <= index < @frames.size

  claim 0 <= result <= max(index - 1, 0) and @frames[result].is_mark
  claim every later in result + 1..index { not @frames[later].is_mark }

  @frames[..index].find_last_where(frame => frame.is_mark) else 0
}

// The index of the frame that's shown, or of the one before the pots that were fetched to reach it.
pub fn History.before_fetching(self) -> Int {
  @frames[..@cursor + 1].find_last_where(frame => not frame.is_fetched) else 0
}

pub fn History.seek(edit self, index: Int) {
  require 0 <= index < @frames.size

  claim identical(@frames, old @frames) and @cursor == index
  claim identical(@shown(), @frames[index].wall)

  @cursor = index
}

// This history without its motion, and showing the frame at `index`. It still ends on its present,
// even in mid-fall, unless that's only the frame that `pause` adds.
pub fn History.abridged(self, index: Int) -> History {
  require 0 <= index < @frames.size

  claim identical(result.frames[result.cursor], @frames[index])

  // Rewind goes back through the same moments, and no pull that came after is lost either.
  claim identical(marks(result.frames[..result.cursor]), marks(@frames[..index]))
  claim identical(marks(result.frames[result.cursor + 1..]), marks(@frames[index + 1..]))

  // Nor is the latest one, however far it had got.
  spec is_only_paused = index == @frames.size - 2
    and not @present().is_worth_keeping()
    and @present().wall == @frames[index].wall
  claim is_only_paused or identical(result.present(), @present())
  claim result.is_in_past() == (index < @frames.size - 1 and not is_only_paused)

  // Every moment really happened.
  claim every kept in result.frames {
    any frame in @frames { identical(kept, frame) }
  }

  var frames = @frames[..index].filter(frame => frame.is_mark)
  cursor = frames.size
  frames.push(@frames[index])
  frames.append(@frames[index + 1..].filter(frame => frame.is_worth_keeping()))
  proof every_mark_is_worth_keeping(@frames[index + 1..])
  present = @present()
  is_paused = index == @frames.size - 2 and present.wall == @frames[index].wall
  if index < @frames.size - 1 and not present.is_worth_keeping() and not is_paused {
    frames.push(present)
  }

  History.of(frames, cursor)
}

// This history as it was when the frame at `index` was the present.
pub fn History.up_to(self, index: Int) -> History {
  require 0 <= index < @frames.size

  History.of(@frames[..index + 1], index)
}

proof fn every_mark_is_worth_keeping(frames: [Frame]) {
  claim identical(marks(frames.filter(frame => frame.is_worth_keeping())), marks(frames))

  if frames.size > 0 { every_mark_is_worth_keeping(frames[..frames.size - 1]) }
}

// Begins a pull from the moment that's shown, and forgets what came after it.
pub fn History.mark(edit self) {
  claim identical(@shown(), old @shown())
  claim @cursor == old @cursor and @frames.size == @cursor + 1 and @frames[@cursor].is_mark
  claim identical(@frames[..@cursor], (old @frames)[..@cursor])

  @frames.truncate(@cursor + 1)
  @frames[@cursor].is_mark = true
}

// Takes a pot out in one step from the moment that's shown, and forgets what came after that.
pub fn History.unload(edit self, pot: Int, is_fetched: Bool) -> Vector? {
  require 0 <= pot < @shown().firing.fates.size

  var next = @shown().value
  foot = try next.unload(pot)
  @mark()
  @frames.push(Frame { wall: Frozen.of(next), is_fetched })
  @cursor += 1
  @ticks_in_last_frame = ticks_a_frame
  foot
}

// Time stands still in the past.
pub fn History.tick(edit self, hand: Hand?) {
  // However long a collapse goes on, no mark is changed or lost.
  claim identical(marks(@frames), marks(old @frames))
  claim if old @is_in_past() { identical(self, old self) }
  claim if not old @is_in_past() { @shown().is_fairly_pulled((old @shown()).value, hand) }

  if @is_in_past() { return }
  var next = @frames[@cursor].wall.value
  next.tick(hand)
  frame = Frame { wall: Frozen.of(next) }
  if @frames[@cursor].is_mark or @ticks_in_last_frame >= ticks_a_frame {
    thin_out(edit @frames)
    @frames.push(frame)
    @cursor = @frames.size - 1
    @ticks_in_last_frame = 1
  } else {
    @frames[@cursor] = frame
    @ticks_in_last_frame += 1
  }
}

// Puts the present into the past, where time stands still, by adding the same wall after it.
pub fn History.pause(edit self) {
  require not @is_in_past()

  claim @cursor == old @cursor
  claim identical(@frames, old @frames + [Frame { wall: old @shown() }])

  @frames.push(Frame { wall: @shown() })
}

fn thin_out(edit frames: List<Frame>) {
  claim identical(marks(frames), marks(old frames))

  if frames.count(frame => not frame.is_mark) < most_unmarked { return }
  oldest = frames.find_where(frame => not frame.is_mark) else return
  _ = frames.remove(oldest)
}
