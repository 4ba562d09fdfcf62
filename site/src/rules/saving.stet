// Which moments a save has: every checkpoint, the one that the door will come back at, and the
// furthest that the wall had got. It has none of the motion in between.
import ./history { Frame, History, checkpoints }
import ./session as sessions { Session }

// What's saved as the person leaves. The door comes back at that very moment, or where a rewind
// would have stopped.
pub fn as_left(session: Session) -> History {
  claim identical(
    result,
    abridged(
      session.past,
      if session.playback is :rewinding(to) { to } else { session.past.cursor },
    ),
  )

  match session.activity() {
    :rewinding(to) => abridged(session.past, to)
    else => abridged(session.past, session.past.cursor)
  }
}

// What's saved while they stay. A file is written whenever this changes, so it doesn't follow
// motion.
pub fn to_keep(session: Session) -> History? {
  spec all = session.past
  spec is_settling =
    session.is_moving() and session.playback == :stopped and session.holding is none
  claim (result is none) == is_settling
  claim if result is some(kept) {
    if session.holding is not none {
      identical(kept.frames, checkpoints(all.frames)) and not kept.is_in_past()
    } else {
      identical(kept, as_left(session))
        or (session.playback == :replaying
          and identical(kept, abridged(all, all.checkpoint_before(all.cursor))))
    }
  }

  past = session.past
  match session.activity() {
    :still => abridged(past, past.cursor)
    :rewinding(to) => abridged(past, to)

    // A replay is saved a step at a time.
    :replaying if is_motion(past.frames[past.cursor]) =>
      abridged(past, past.checkpoint_before(past.cursor))
    :replaying => abridged(past, past.cursor)

    // A pull is saved as it begins, and that save stands until the wall is at rest.
    :pulling => before_pull(past)
    :settling => none
  }
}

fn is_motion(frame: Frame) -> Bool { not frame.is_checkpoint and not frame.wall.is_at_rest() }

// A history as it was when its latest pull began, without its motion.
fn before_pull(past: History) -> History {
  frames = past.frames.filter(frame => frame.is_checkpoint)
  last = frames.size - 1
  History.of(frames, last)
}

// A history without its motion, and showing the frame at `index`.
fn abridged(past: History, index: Int) -> History {
  require 0 <= index < past.frames.size

  claim identical(result.frames[result.cursor], past.frames[index])

  // Rewind goes back through the same moments, and no pull that came after is lost either.
  claim identical(checkpoints(result.frames[..result.cursor]), checkpoints(past.frames[..index]))
  claim identical(
    checkpoints(result.frames[result.cursor + 1..]),
    checkpoints(past.frames[index + 1..]),
  )

  // Nor is the latest one, however far it had got.
  spec is_only_paused = past.ends_on_pause and index == past.frames.size - 2
  claim is_only_paused or identical(result.present(), past.present())
  claim identical(result.present().wall, past.present().wall)
  claim result.is_in_past() == (index < past.frames.size - 1 and not is_only_paused)

  // Every moment really happened.
  claim every kept in result.frames {
    any frame in past.frames { identical(kept, frame) }
  }

  var frames = past.frames[..index].filter(frame => frame.is_checkpoint)
  cursor = frames.size
  frames.push(past.frames[index])
  frames.append(past.frames[index + 1..].filter(frame => not is_motion(frame)))
  proof no_checkpoint_is_motion(past.frames[index + 1..])
  if index < past.furthest() and is_motion(past.present()) { frames.push(past.present()) }
  History.of(frames, cursor)
}

proof fn no_checkpoint_is_motion(frames: [Frame]) {
  claim identical(checkpoints(frames.filter(frame => not is_motion(frame))), checkpoints(frames))

  if frames.size > 0 { no_checkpoint_is_motion(frames[..frames.size - 1]) }
}
