// Every time at which a door is saved. No other file asks for a save, and rules/saving.stet says
// what each one has.
import ./game
import ./keeping { Cause }
import ./rules/saving

live to_keep = saving.to_keep(game.session)

fn save(cause: Cause) {
  if @to_keep is some(past) { keeping.keep(past, cause) }
}

// A pull begins, the wall comes to rest, or time is wound.
task on_change {
  run while not game.is_loading
  restart on @to_keep, game.is_pulling

  save(if game.is_pulling { :person } else { :time })
}

// That task would see this change too, but couldn't tell who had made it.
pub fn on_taking_pots(cause: Cause) { save(cause) }

pub fn on_leaving() {
  if not game.is_loading { keeping.keep_at_once(saving.as_left(game.session)) }
}

// A phone may close a hidden page without telling it.
task on_hiding {
  loop {
    await Window.wait_for(["pagehide", "visibilitychange"])
    on_leaving()
  }
}
