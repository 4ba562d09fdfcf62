// Every time at which a door is saved. No other file asks for a save.
import ./game
import ./keeping { Cause }

live to_keep = game.session.to_keep()

// A pull begins, the wall comes to rest, or time is wound. A fall that goes on after a Replay is in
// the save already, and `to_keep` would take it out.
task on_change {
  run while not game.is_loading and not game.session.is_settling()
  restart on @to_keep, game.is_pulling

  keeping.keep(@to_keep, if game.is_pulling { :person } else { :time })
}

// That task would see the change too, but couldn't tell who had made it.
pub fn on_taking_pots(cause: Cause) { keeping.keep(@to_keep, cause) }

pub fn on_leaving() {
  if not game.is_loading { keeping.keep_at_once(game.session.as_left()) }
}

// A phone may close a hidden page without telling it.
task on_hiding {
  loop {
    await Window.wait_for(["pagehide", "visibilitychange"])
    on_leaving()
  }
}
