// What the switch "Take pots for me" does. It takes each pot just as choosing that pot would.
import ../physics/vector { Vector }
import ./session as sessions { Session }

pub type Switch = off | on | just_turned_on

// A pot that was taken, and where its foot was as it came through the wall.
pub data Fetched { pot: Int, through: Vector }

// Left to itself it waits in the past, or it would undo each Rewind and forget what came after.
pub table is_due(switch: Switch, is_in_past: Bool) -> Bool {
  :just_turned_on | _     => true
  :on             | false => true
  _               | _     => false
}

pub fn fetch(edit session: Session, switch: Switch) -> List<Fetched> {
  var fetched = List<Fetched>()
  if not is_due(switch, session.past.is_in_past()) { return fetched }
  for pot in session.past.shown().firing.in_order() {
    if session.unload(pot, is_fetched: true) is some(through) {
      fetched.push(Fetched { pot, through })
    }
  }

  fetched
}
