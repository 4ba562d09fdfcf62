// A person's time at one door: its history, their hand, and which way time is running. Only this
// file can write them, so its claims hold whatever the page's handlers do.
import ./hand { Hand }
import ./history { History }
import ./wall { Wall }

pub type Playback = stopped | rewinding(to: Int) | replaying

pub type Session {
  pub readonly past: History,
  pub readonly playback: Playback,
  pub readonly holding: Hand?,
  // The ticks for which a replay has shown its frame.
  ticks_on_frame: Int,
}
  // A brick is only ever held in the present, and the latest mark is where the hand found it.
  claim if @holding is not none { @playback == :stopped and not @past.is_in_past() }
  claim if @holding is some(it) {
    history.marks(@past.frames).last() is some(mark) and it.began_among(mark.wall.bricks)
  }
  // A rewind is always on its way to a mark, and a replay always has something left to show.
  claim if @playback is :rewinding(to) { 0 <= to <= @past.cursor and @past.frames[to].is_mark }
  claim if @playback == :replaying { @past.is_in_past() }

pub fn Session.new(take start: Wall) -> Session {
  claim identical(result.past.shown().value, start)
  claim result.holding is none and result.playback == :stopped and not result.can_rewind()

  Session { past: History(start), playback: :stopped, holding: none, ticks_on_frame: 0 }
}

// A second Rewind goes on from where the first one will stop.
fn Session.rewind_start(self) -> Int {
  if @playback is :rewinding(to) { to } else { @past.cursor }
}

pub fn Session.can_rewind(self) -> Bool { @rewind_start() > 0 }

// Whether the page has to go on ticking.
pub fn Session.is_moving(self) -> Bool {
  @playback != :stopped
    or @holding is not none
    or not (@past.is_in_past() or @past.shown().is_at_rest())
}

pub fn Session.grab(edit self, index: Int) {
  require 0 <= index < @past.shown().bricks.size

  spec is_refused =
    (old @playback) is :rewinding(_) or (old @past).shown().bricks[index].place == :stack
  claim if is_refused { identical(self, old self) } else { @holding?.brick == index }
  claim if not is_refused { @holding?.wiggle == 0 }

  // A brick that can't move costs nothing to take hold of.
  claim if (old @past).shown().grip_on(index) >= 15_000 { identical(@past, old @past) }

  // The moment is saved just as it was shown, and so is all that came before it.
  claim if not is_refused { @past.frames[@past.cursor].is_mark }
  claim @past.cursor == old @past.cursor and identical(@past.shown(), old @past.shown())
  claim identical(@past.frames[..@past.cursor], (old @past.frames)[..@past.cursor])

  if @playback is :rewinding(_) or @past.shown().bricks[index].place == :stack { return }
  @playback = :stopped
  @past.mark()
  @holding = Hand(@past.shown().bricks[index])
}

pub fn Session.rock(edit self, change: F64) {
  claim identical(self, Session { ..old self, holding: @holding })
  claim @holding?.brick == (old @holding)?.brick

  if edit @holding is some(it) { it.rock(change) }
}

pub fn Session.let_go(edit self) {
  claim identical(self, Session { ..old self, holding: none })

  @holding = none
}

pub fn Session.rewind(edit self) {
  claim identical(@past, old @past) and @holding is none

  // It makes for the latest mark that's behind it, and skips none.
  spec start = if (old @playback) is :rewinding(earlier) { earlier } else { old @past.cursor }
  claim @playback is :rewinding(to)
    and to <= max(start - 1, 0)
    and every later in to + 1..start { not @past.frames[later].is_mark }

  to = @past.mark_before(@rewind_start())
  @holding = none
  @playback = :rewinding(to)
}

pub fn Session.replay_or_pause(edit self) {
  claim identical(self, Session { ..old self, playback: @playback })

  @playback = if @past.is_in_past() and @playback != :replaying { :replaying } else { :stopped }
}

pub fn Session.scrub(edit self, frame: Int) {
  claim identical(@past.frames, old @past.frames) and @holding is none and @playback == :stopped
  claim if 0 <= frame < @past.frames.size { @past.cursor == frame }

  @holding = none
  @playback = :stopped
  @past.seek(frame.clamp(0, @past.frames.size - 1))
}

pub fn Session.tick(edit self) {
  claim identical(history.marks(@past.frames), history.marks(old @past.frames))
  claim if (old @holding) is none { @holding is none }

  // The hand stays on its brick until that's stacked, and only the person can make it wiggle more.
  claim if (old @holding) is some(before) {
    if @holding is some(now) {
      now.brick == before.brick and now.wiggle <= max(before.wiggle - 1, 0)
    } else {
      @past.shown().bricks[before.brick].place == :stack
    }
  }

  // In the present, the wall that's shown has had just one tick of that hand's pull.
  claim if (old @playback) == :stopped and not old @past.is_in_past() {
    @past.shown().is_fairly_pulled((old @past.shown()).value, old @holding)
  }

  // Winding either way only shows what was saved.
  claim if old @playback != :stopped { identical(@past.frames, old @past.frames) }

  // A rewind gets nearer with every tick, and stops on its mark and nowhere else.
  claim if (old @playback) is :rewinding(to) {
    if @past.cursor == to {
      @playback == :stopped
    } else {
      @playback == old @playback and to < @past.cursor < old @past.cursor
    }
  }

  match @playback {
    :stopped => @move_bricks()
    :rewinding(to) => {
      // A long rewind starts fast, and slows as the bricks come home.
      @past.seek(@past.cursor - (@past.cursor - to).ceil_div(50))
      if @past.cursor == to { @playback = :stopped }
    }
    :replaying => {
      @ticks_on_frame = (@ticks_on_frame + 1) % history.ticks_a_frame
      if @ticks_on_frame == 0 { @past.seek(@past.cursor + 1) }
      if not @past.is_in_past() { @playback = :stopped }
    }
  }
}

fn Session.move_bricks(edit self) {
  proved require @playback == :stopped

  @past.tick(@holding)
  if edit @holding is some(it) { it.tick() }
  held = @holding?.brick else return
  if @past.shown().bricks[held].place == :stack { @holding = none }
}
