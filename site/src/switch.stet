// The switch "Take pots for me".
import ./choosing
import ./board
import ./game
import ./rules/switch { Setting }
import ./save_times

const storage_key = "take-pots-for-me"

// It's read only once. A tab that followed another would take pots unseen.
var is_on = Storage.get(:local, storage_key) == "on"
live setting = if @is_on { Setting.on } else { Setting.off }

fn turn(to_on: Bool) {
  @is_on = to_on

  // Off is stored as nothing, which even a full device can do.
  _ = Storage.set(:local, storage_key, if to_on { "on" } else { none })
  if to_on { take_pots(:just_turned_on) }
}

task take_marked_pots {
  run while switch.is_due(@setting, game.is_in_past) and game.ways_out.any(it => it is not none)

  take_pots(@setting)
}

fn take_pots(setting: Setting) {
  taken = game.run_switch(setting)
  if taken.is_empty() { return }
  save_times.on_taking_pots(if setting == :just_turned_on { :person } else { :switch })
  for it in taken {
    if choosing.looked_at == it.pot { choosing.look_away() }
    board.bring(it.pot, it.through)
  }
}

pub view Switch() {
  <label>
    <input
      type="checkbox"
      role="switch"
      checked={@is_on}
      on.change={turn(checked)}
      on.keydown.enter={if not event.repeat { turn(not @is_on) }}
    />
    "Take pots for me"
  </label>
}
