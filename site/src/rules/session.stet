// A person's time at one door: its history, their hand, and which way time is running. Only this
// file can write them, so its claims hold whatever the page's handlers do.
import ../physics/vector { Vector }
import ./hand { Hand }
import ./history { Frame, History }
import ./wall { Wall }

pub type Playback = stopped | rewinding(to: Int) | replaying

// A hand that's on a brick and isn't pulling it. It's light while it may yet be a finger's tap.
pub data Look { brick: Int, is_light: Bool }

pub type Session {
  pub readonly past: History,
  pub readonly playback: Playback,
  // The hand, while it pulls.
  pub readonly holding: Hand?,
  pub readonly looking: Look?,
  // The ticks for which a replay has shown its frame.
  ticks_on_frame: Int,
}
  claim if @looking is some(it) {
    @holding is none
      and @playback is not :rewinding(_)
      and 0 <= it.brick < @past.shown().bricks.size
  }
  // A brick is only ever pulled in the present, and the latest checkpoint is where the hand found
  // it.
  claim if @holding is not none { @playback == :stopped and not @past.is_in_past() }
  claim if @holding is some(it) {
    history.checkpoints(@past.frames).last() is some(checkpoint)
      and it.began_among(checkpoint.wall.bricks)
  }
  // A rewind is always on its way to a checkpoint, and a replay always has something left to show.
  claim if @playback is :rewinding(to) {
    0 <= to <= @past.cursor and @past.frames[to].is_checkpoint
  }
  claim if @playback == :replaying { @past.is_in_past() }

pub fn Session.new(take start: Wall) -> Session {
  claim identical(result.past.shown().value, start)
  claim result.in_hand() is none and result.playback == :stopped and not result.can_rewind()

  Session {
    past: History(start),
    playback: :stopped,
    holding: none,
    looking: none,
    ticks_on_frame: 0,
  }
}

// Takes up a history that was kept. Bricks that were left in mid-air wait there for Replay.
pub fn Session.resume(take kept: History) -> Session {
  claim identical(result.past.shown(), kept.shown())
  claim identical(result.past.frames[..kept.cursor], kept.frames[..kept.cursor])
  claim result.past.cursor == kept.cursor
  claim result.in_hand() is none and not result.is_moving()

  // No moment is made up.
  claim every frame in result.past.frames {
    any earlier in kept.frames { identical(frame.wall, earlier.wall) }
  }

  var past = kept
  if not past.is_in_past() and not past.shown().is_at_rest() { past.pause() }
  Session { past, playback: :stopped, holding: none, looking: none, ticks_on_frame: 0 }
}

// A second Rewind goes on from where the first one will stop.
fn Session.rewind_start(self) -> Int {
  if @playback is :rewinding(to) { to } else { @past.cursor }
}

pub fn Session.can_rewind(self) -> Bool { @rewind_start() > 0 }

// Whether the page has to go on ticking.
pub fn Session.is_moving(self) -> Bool {
  @playback != :stopped
    or @holding is not none
    or not (@past.is_in_past() or @past.shown().is_at_rest())
}

// A wall is settling while it moves by itself, in the present.
pub type Activity = still | pulling | settling | rewinding(to: Int) | replaying

pub fn Session.activity(self) -> Activity {
  match @playback {
    :rewinding(to) => :rewinding(to)
    :replaying => :replaying
    :stopped if @holding is not none => :pulling
    :stopped => if @is_moving() { :settling } else { :still }
  }
}

// The index of the brick that the hand is on, whether or not it's pulling.
pub fn Session.in_hand(self) -> Int? {
  if @holding is some(it) { it.brick } else { @looking?.brick }
}

pub fn Session.can_reach(self, index: Int) -> Bool {
  @playback is not :rewinding(_) and @past.shown().bricks[index].is_in_play()
}

// A pull has just begun. The moment is saved as it was shown, and so is all that came before it.
spec fn Session.has_begun_pull(self, before: Session, index: Int) -> Bool {
  @holding?.brick == index
    and @past.frames[@past.cursor].is_checkpoint
    and @past.cursor == before.past.cursor
    and identical(@past.shown(), before.past.shown())
    and identical(@past.frames[..@past.cursor], before.past.frames[..@past.cursor])
}

pub spec fn Session.without_look(self) -> Session { Session { ..self, looking: none } }

// A finger lands on a brick.
pub fn Session.touch(edit self, index: Int) {
  require 0 <= index < @past.shown().bricks.size

  claim if old @can_reach(index) {
    @is_only_looking(old self, Look { brick: index, is_light: true })
  } else {
    identical(self, old self)
  }

  if not @can_reach(index) { return }
  @holding = none
  @looking = Look { brick: index, is_light: true }
}

spec fn Session.is_only_looking(self, before: Session, look: Look) -> Bool {
  identical(self, Session { ..before, holding: none, looking: look })
}

// The mouse or the keys take hold of a brick, or a finger has stayed on it for longer than a tap.
pub fn Session.grab(edit self, index: Int) {
  require 0 <= index < @past.shown().bricks.size

  spec is_refused =
    (old @playback) is :rewinding(_) or (old @past).shown().bricks[index].place == :stack
  claim if is_refused {
    identical(self, old self)
  } else if (old @past).shown().grip_on(index) >= 15_000 {
    @is_only_looking(old self, Look { brick: index, is_light: false })
  } else {
    @has_begun_pull(old self, index) and @holding?.wiggle == 0
  }

  if not @can_reach(index) { return }
  if @past.shown().is_pinned(index) {
    @holding = none
    @looking = Look { brick: index, is_light: false }
  } else {
    @begin_pull(Hand(@past.shown().bricks[index]))
  }
}

fn Session.begin_pull(edit self, hand: Hand) {
  proved require hand.began_among(@past.shown().bricks)

  @playback = :stopped
  @looking = none
  @past.make_checkpoint()
  @holding = hand
}

// The first wiggle turns a look into a pull.
pub fn Session.rock(edit self, change: F64) {
  claim @in_hand() == old @in_hand()
  claim if (old @looking) is some(look) and @looking is none {
    @has_begun_pull(old self, look.brick) and @holding?.wiggle != 0
  } else {
    identical(self, Session { ..old self, holding: @holding })
  }

  if edit @holding is some(it) { it.rock(change) }
  look = @looking else return
  var hand = Hand(@past.shown().bricks[look.brick])
  hand.rock(change)
  if hand.wiggle > 0 { @begin_pull(hand) }
}

// So does a load that has eased. That doesn't count in a replay, since a pull would forget the rest
// of it. A look ends if the replay has stacked its brick.
pub fn Session.feel_again(edit self) {
  claim if (old @looking) is some(look)
      and not look.is_light
      and not old @past.is_in_past()
      and old @can_reach(look.brick)
      and (old @past).shown().grip_on(look.brick) < 15_000 {
    @has_begun_pull(old self, look.brick) and @holding?.wiggle == 0
  } else {
    identical(self, Session { ..old self, looking: @looking })
  }

  look = @looking else return
  if not @can_reach(look.brick) {
    @looking = none
  } else if not look.is_light and not @past.is_in_past() {
    @grab(look.brick)
  }
}

pub fn Session.let_go(edit self) {
  claim identical(self, Session { ..old self, holding: none, looking: none })

  @holding = none
  @looking = none
}

pub fn Session.can_take_pot(self) -> Bool {
  @playback == :stopped and @in_hand() is none and @past.shown().is_at_rest()
}

// Takes a pot out if it can come, and gives where its foot was as it came through the wall.
pub fn Session.take_pot(edit self, pot: Int, is_by_switch: Bool = false) -> Vector? {
  require 0 <= pot < @past.shown().firing.fates.size

  spec before = old @past
  spec is_still = not old @is_moving() and (old @in_hand()) is none and before.shown().is_at_rest()
  claim identical(result, if is_still { before.shown().way_out(pot) } else { none })
  claim if result is none { identical(self, old self) }

  // It's one step, after which there's nothing to replay and nothing is moving.
  claim if result is some(foot) {
    @past.shown().is_after_taking(before.shown().value, pot, foot)
      and identical(@past.frames[..before.cursor], before.frames[..before.cursor])
      and identical(@past.frames[before.cursor], Frame {
        ..before.frames[before.cursor],
        is_checkpoint: true,
      })
      and @past.cursor == before.cursor + 1
      and not @past.is_in_past()
      and not @is_moving()
  }

  if not @can_take_pot() { return none }
  @past.take_pot(pot, is_by_switch)
}

pub fn Session.rewind(edit self) {
  claim identical(@past, old @past) and @in_hand() is none

  // It makes for the latest checkpoint that's behind it, and skips none.
  spec start = if (old @playback) is :rewinding(earlier) { earlier } else { old @past.cursor }
  claim @playback is :rewinding(to)
    and to <= max(start - 1, 0)
    and every later in to + 1..start { not @past.frames[later].is_checkpoint }

  to = @past.checkpoint_before(@rewind_start())
  @let_go()
  @playback = :rewinding(to)
}

pub fn Session.replay_or_pause(edit self) {
  claim identical(self, Session { ..old self, playback: @playback, looking: @looking })
  claim identical(@looking, if @past.is_in_past() { none } else { old @looking })

  if @past.is_in_past() { @looking = none }
  @playback = if @past.is_in_past() and @playback != :replaying { :replaying } else { :stopped }
}

pub fn Session.scrub(edit self, frame: Int) {
  claim identical(@past.frames, old @past.frames) and @in_hand() is none and @playback == :stopped
  claim if 0 <= frame < @past.frames.size { @past.cursor == frame }

  @let_go()
  @playback = :stopped
  @past.seek(frame.clamp(0, @past.frames.size - 1))
}

pub fn Session.tick(edit self) {
  claim identical(history.checkpoints(@past.frames), history.checkpoints(old @past.frames))
  claim if (old @holding) is none { @holding is none }
  claim identical(@looking, old @looking)

  // The hand stays on its brick until that's stacked, and only the person can make it wiggle more.
  claim if (old @holding) is some(before) {
    if @holding is some(now) {
      now.brick == before.brick and now.wiggle <= max(before.wiggle - 1, 0)
    } else {
      @past.shown().bricks[before.brick].place == :stack
    }
  }

  // In the present, the wall that's shown has had just one tick of that hand's pull.
  claim if (old @playback) == :stopped and not old @past.is_in_past() {
    @past.shown().is_fairly_pulled((old @past.shown()).value, old @holding)
      and @past.shown().firing.is_after_blows((old @past).shown().firing, @past.shown().bricks)
  }

  // Winding either way only shows what was saved.
  claim if old @playback != :stopped { identical(@past.frames, old @past.frames) }

  // A rewind gets nearer with every tick, and stops on its checkpoint and nowhere else.
  claim if (old @playback) is :rewinding(to) {
    if @past.cursor == to {
      @playback == :stopped
    } else {
      @playback == old @playback and to < @past.cursor < old @past.cursor
    }
  }

  match @playback {
    :stopped => @move_bricks()
    :rewinding(to) => {
      // A long rewind starts fast, and slows as the bricks come home.
      @past.seek(@past.cursor - (@past.cursor - to).ceil_div(50))
      if @past.cursor == to { @playback = :stopped }
    }
    :replaying => {
      @ticks_on_frame = (@ticks_on_frame + 1) % history.ticks_a_frame
      if @ticks_on_frame == 0 { @past.seek(@past.cursor + 1) }
      if not @past.is_in_past() { @playback = :stopped }
    }
  }
}

fn Session.move_bricks(edit self) {
  proved require @playback == :stopped

  @past.tick(@holding)
  if edit @holding is some(it) { it.tick() }
  held = @holding?.brick else return
  if not @past.shown().bricks[held].is_in_play() { @holding = none }
}
