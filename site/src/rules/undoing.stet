// Puts a session's claims together into the whole promises of Rewind, of coming back and of a
// look. The page doesn't call these.
import ./history { History, checkpoints }
import ./saving
import ./session as sessions { Session }

// What can happen in the course of one pull.
pub type Event = tick | rock(F64) | let_go

// Someone takes hold of a brick at any moment, and wiggles it if it's pinned. Time begins to pass,
// they do what they like with the brick for as long as they like, and they press Rewind.
pub fn pull_and_rewind(start: Session, index: Int, events: [Event]) -> Session {
  require 0 <= index < start.past.shown().bricks.size
  require start.past.shown().bricks[index].place != :stack and start.playback is not :rewinding(_)

  // Time then stops on the very moment that they began in.
  claim identical(result.past.shown(), start.past.shown()) and not result.is_moving()

  var session = start
  session.grab(index)
  if session.holding is none { session.rock(2.0) }
  spec saved = checkpoints(session.past.frames)
  session.tick()
  for event in events {
    invariant identical(checkpoints(session.past.frames), saved)
    invariant session.playback == :stopped and not session.past.is_in_past()
    invariant session.looking is none and not session.past.frames[session.past.cursor].is_checkpoint

    match event {
      :tick => session.tick()
      :rock(change) => session.rock(change)
      :let_go => session.let_go()
    }
  }

  // So the checkpoint that Rewind makes for is the one that this pull saved.
  proof finds_the_last_checkpoint(session.past)
  spec frames = session.past.frames
  spec goal = session.past.checkpoint_before(session.past.cursor)
  session.rewind()
  while session.playback != :stopped {
    invariant identical(session.past.frames, frames) and session.in_hand() is none
    invariant session.playback == :rewinding(goal)
      or (session.playback == :stopped and session.past.cursor == goal)

    session.tick()
  }

  session
}

// Someone takes a pot out, at any moment at which they can, and presses Rewind.
pub fn take_pot_and_rewind(start: Session, pot: Int) -> Session {
  require 0 <= pot < start.past.shown().firing.fates.size

  claim identical(result.past.shown(), start.past.shown())

  var session = start
  if session.take_pot(pot) is none { return session }
  session.rewind()
  session.tick()
  session
}

proof fn finds_the_last_checkpoint(past: History) {
  require not past.is_in_past() and not past.frames[past.cursor].is_checkpoint

  spec found = past.checkpoint_before(past.cursor)
  claim identical(checkpoints(past.frames).last(), some(past.frames[found]))

  // No frame after that one is a checkpoint.
  filter_none(past.frames[found + 1..], frame => frame.is_checkpoint)

  // So the checkpoints are those of the frames up to it.
  filter_join(past.frames[..found + 1], past.frames[found + 1..], frame => frame.is_checkpoint)
}

// Someone leaves a door at any moment, and comes back to what was saved. If they were in the past,
// that may be the last save that the page made by itself.
pub fn leave_and_come_back(start: Session, was_leaving_noted: Bool) -> Session {
  require was_leaving_noted or start.past.is_in_past()

  // The door has got as far as it ever had, and what was ahead of them still is.
  claim identical(result.past.present().wall, start.past.present().wall)
  claim if start.past.is_in_past() { result.past.is_in_past() }
  claim if start.playback is :rewinding(to) and to < start.past.cursor { result.past.is_in_past() }

  if was_leaving_noted { return Session.resume(saving.as_left(start)) }
  Session.resume(saving.to_keep(start) else panic("no wall settles in the past"))
}

// Someone looks at a brick for any length of time, while a twin session is left alone. The wall may
// be resting, falling, paused or being replayed.
pub fn look_beside_twin(
  start: Session,
  index: Int,
  is_tap: Bool,
  ticks: Int,
) -> (Session, Session) {
  require 0 <= index < start.past.shown().bricks.size and start.in_hand() is none
  require is_tap or start.past.shown().grip_on(index) >= 15_000

  // Unless the load eased and they began to pull, nothing tells the two apart.
  claim result.0.holding is not none or identical(result.0, result.1)
  claim if is_tap { result.0.holding is none }

  var session = start, twin = start
  if is_tap { session.touch(index) } else { session.grab(index) }
  for _ in 0..ticks {
    invariant session.holding is none and identical(session.without_look(), twin)
    invariant if is_tap and session.looking is some(look) { look.is_light }

    session.tick()
    twin.tick()
    session.feel_again()
    if session.holding is not none { return (session, twin) }
  }

  session.let_go()
  (session, twin)
}
