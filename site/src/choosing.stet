// Choosing a pot takes it if it can come out, and is otherwise only a look.
import icons { Icon }
import ./board
import ./game
import ./rules/opening
import ./rules/outline
import ./save_times

// The index of the pot that's looked at. It stays while bricks are pulled, to plan a hole by.
pub var looked_at: Int? = none

pub fn choose(index: Int) {
  @looked_at = index
  through = game.take_pot(index) else return
  save_times.on_taking_pots(:person)
  look_away()
  board.bring(index, through)
}

pub fn look_away() { @looked_at = none }

task forget_at_next_door {
  restart on game.door

  look_away()
}

pub view Note() {
  <div class="note" role="status">
    if @looked_at is some(index) {
      <p>"The " <b>{game.firing.pots[index].title()}</b> " {what_it_needs(index)}"</p>
      <button class="ghost icon small" aria-label="Stop looking at this pot" on.click={look_away()}>
        <Icon name={icons.x}/>
      </button>
    }
  </div>
}

fn what_it_needs(index: Int) -> Text {
  match game.firing.fates[index] {
    :out(_) => "is out already."
    :broken => "is broken, and can't be taken. Rewind mends it."
    :on_shelf if game.in_hand is not none => "can't come out while a brick is in hand."
    :on_shelf if game.playback != :stopped => "can't come out during Rewind or Replay."
    :on_shelf if game.is_frozen_in_motion => "can't come out while the wall is paused in motion."
    :on_shelf if not game.wall.is_at_rest() => "can't come out until the wall is at rest."
    :on_shelf if game.ways_out[index] is not none => "can come out now."
    :on_shelf => {
      bounds = outline.of(game.firing.pots[index].form).bounds
      size =
        "{(bounds.right - bounds.left).to_fixed(0)} cm wide and {(-bounds.top).to_fixed(0)} high"
      "needs an opening. It's {size}, and its foot can move {opening.reach.to_fixed(0)} cm, to anywhere in the ring."
    }
  }
}
