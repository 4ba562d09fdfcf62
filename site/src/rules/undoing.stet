// Puts a session's claims together into Rewind's whole promise. The page doesn't call this.
import ./history { History, marks }
import ./session as sessions { Session }

// What can happen in the course of one pull.
pub type Event = tick | rock(F64) | let_go

// Someone takes hold of a brick, at any moment. Time begins to pass, they do what they like with
// the brick for as long as they like, and they press Rewind.
pub fn pull_and_rewind(start: Session, index: Int, events: [Event]) -> Session {
  require 0 <= index < start.past.shown().bricks.size
  require start.past.shown().bricks[index].place != :stack and start.playback is not :rewinding(_)

  // Time then stops on the very moment that they began in.
  claim identical(result.past.shown(), start.past.shown()) and not result.is_moving()

  var session = start
  session.grab(index)
  spec saved = marks(session.past.frames)
  session.tick()
  for event in events {
    invariant identical(marks(session.past.frames), saved)
    invariant session.playback == :stopped and not session.past.is_in_past()
    invariant not session.past.frames[session.past.cursor].is_mark

    match event {
      :tick => session.tick()
      :rock(change) => session.rock(change)
      :let_go => session.let_go()
    }
  }

  proof finds_the_last_mark(session.past)
  spec frames = session.past.frames
  spec goal = session.past.mark_before(session.past.cursor)
  session.rewind()
  while session.playback != :stopped {
    invariant identical(session.past.frames, frames) and session.holding is none
    invariant session.playback == :rewinding(goal)
      or (session.playback == :stopped and session.past.cursor == goal)

    session.tick()
  }

  session
}

proof fn finds_the_last_mark(past: History) {
  require not past.is_in_past() and not past.frames[past.cursor].is_mark

  spec found = past.mark_before(past.cursor)
  claim identical(marks(past.frames).last(), some(past.frames[found]))

  // No frame after that one is a mark.
  filter_none(past.frames[found + 1..], frame => frame.is_mark)

  // So the marks are those of the frames up to it.
  filter_join(past.frames[..found + 1], past.frames[found + 1..], frame => frame.is_mark)
}
