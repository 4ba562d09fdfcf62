// A door's past, kept as whole walls. Going back shows a wall that was saved, with its speeds and
// its forces, so nothing is worked out again and nothing can drift.
import ./hand { Hand }
import ./wall { Wall }

const ticks_a_frame = 2

// The oldest frames that aren't marks are dropped once there are more than this, which is 20
// seconds.
pub const most_unmarked = 600

// A mark is the moment before a brick was taken hold of.
pub data Frame { wall: Frozen<Wall>, is_mark: Bool = false }

pub type History {
  pub readonly frames: List<Frame>,
  // The index of the frame that's shown.
  pub readonly cursor: Int,
  ticks_in_last_frame: Int,
}
  claim 0 <= @cursor < @frames.size

pub fn History.new(take start: Wall) -> History {
  History {
    frames: [Frame { wall: Frozen.of(start), is_mark: true }],
    cursor: 0,
    ticks_in_last_frame: 0,
  }
}

pub fn History.shown(self) -> Frozen<Wall> { @frames[@cursor].wall }
pub fn History.is_in_past(self) -> Bool { @cursor < @frames.size - 1 }

// The index of the latest mark before this one, or else 0.
pub fn History.mark_before(self, index: Int) -> Int {
  require 0 <= index < @frames.size

  @frames[..index].find_last_where(frame => frame.is_mark) else 0
}

pub fn History.seek(edit self, index: Int) {
  require 0 <= index < @frames.size

  @cursor = index
}

// Begins a pull from the moment that's shown, and forgets what came after it.
pub fn History.mark(edit self) {
  @frames.truncate(@cursor + 1)
  @frames[@cursor].is_mark = true
}

// Time stands still in the past.
pub fn History.tick(edit self, hand: Hand?) {
  if @is_in_past() { return }
  var next = @frames[@cursor].wall.value
  next.tick(hand)
  frame = Frame { wall: Frozen.of(next) }
  if @frames[@cursor].is_mark or @ticks_in_last_frame >= ticks_a_frame {
    thin_out(edit @frames)
    @frames.push(frame)
    @cursor = @frames.size - 1
    @ticks_in_last_frame = 1
  } else {
    @frames[@cursor] = frame
    @ticks_in_last_frame += 1
  }
}

fn thin_out(edit frames: List<Frame>) {
  if frames.count(frame => not frame.is_mark) < most_unmarked { return }
  oldest = frames.find_where(frame => not frame.is_mark) else return
  _ = frames.remove(oldest)
}
