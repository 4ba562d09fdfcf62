// What the switch "Take pots for me" does. It takes each pot just as choosing that pot would.
import ../physics/vector { Vector }
import ./session as sessions { Session }

pub type Setting = off | on | just_turned_on

// A pot that was taken, and where its foot was as it came through the wall.
pub data Taken { pot: Int, through: Vector }

// Left to itself it waits in the past, or it would undo each Rewind and forget what came after.
pub table is_due(setting: Setting, is_in_past: Bool) -> Bool {
  :just_turned_on | _     => true
  :on             | false => true
  _               | _     => false
}

// `Session.take_pot` claims that choosing a pot takes it just when this holds.
spec fn could_take_by_hand(session: Session, pot: Int) -> Bool {
  wall = session.past.shown()
  not session.is_moving()
    and session.in_hand() is none
    and wall.is_at_rest()
    and wall.way_out(pot) is not none
}

pub fn take_pots(edit session: Session, setting: Setting) -> List<Taken> {
  spec before = (old session).past.shown()
  spec is_idle = setting == :off or (setting == :on and (old session).past.is_in_past())
  claim if is_idle or result.is_empty() { identical(session, old session) and result.is_empty() }

  // Otherwise just the pots that could have been taken by hand come out, and no brick moves.
  claim every pot in 0..before.firing.fates.size {
    if not is_idle and could_take_by_hand(old session, pot) {
      session.past.shown().firing.fates[pot] is :out(_)
    } else {
      session.past.shown().firing.fates[pot] == before.firing.fates[pot]
    }
  }

  claim identical(session.past.shown().bricks, before.bricks)

  // Each is a step, and no earlier moment is lost.
  spec start = (old session).past.cursor
  claim session.past.cursor == start + result.size
  claim identical(session.past.frames[..start], (old session).past.frames[..start])

  var taken = List<Taken>()
  if not is_due(setting, session.past.is_in_past()) { return taken }
  spec first = session
  order = session.past.shown().firing.in_order()
  for done, pot in order {
    invariant if taken.is_empty() { identical(session, first) }
    invariant session.can_take_pot() == first.can_take_pot()
    invariant identical(session.past.shown().bricks, before.bricks)
    invariant identical(session.past.shown().firing.pots, before.firing.pots)
    invariant session.past.cursor == start + taken.size
    invariant identical(session.past.frames[..start], first.past.frames[..start])
    invariant every i in 0..before.firing.fates.size {
      if order[..done].has(i) and could_take_by_hand(first, i) {
        session.past.shown().firing.fates[i] is :out(_)
      } else {
        session.past.shown().firing.fates[i] == before.firing.fates[i]
      }
    }

    if session.take_pot(pot, is_by_switch: true) is some(through) {
      taken.push(Taken { pot, through })
    }
  }

  taken
}
