// The card that shows off a finished door's pots. It isn't modal, so time can still be wound and
// bricks pulled.
import icons { Icon }
import ./bests
import ./display
import ./game
import ./scene/pottery { Vessel }

type Showing = waiting | open | closed

var showing = Showing.waiting
live score = game.firing.score

task begin_again {
  restart on game.door, @score

  @showing = :waiting
}

// It doesn't hide the last pot's journey, or the fall that broke it.
task open_when_still {
  run while @showing == :waiting
    and @score is not none
    and not game.is_moving
    and not display.is_busy

  @showing = :open
}

task make_way {
  run while @showing == :open and (game.is_pulling or game.playback is :rewinding(_))

  @showing = :closed
}

pub view Ending() {
  if @showing != :open { return }

  reached = @score else return
  taken = game.firing.taken()

  <section class="ending" aria-label="Your result">
    <button class="ghost icon close" aria-label="Close the result" on.click={@showing = :closed}>
      <Icon name={icons.x}/>
    </button>
    <h2>{heading(taken.size)}</h2>
    <p class="result">
      {reached.label()}
      if taken.size < game.firing.pots.size { ", and {game.firing.count_broken()} broken" }
    </p>
    <p role="status">
      if bests.beaten is some(it) {
        <b class="beaten">"A new best! It was {it.label()}."</b>
      } else if bests.best is some(it) {
        "Your best at door {game.door} is {it.label()}."
      }
    </p>
    if bests.has_failed { <p>"Your best result couldn't be saved."</p> }
    <ul>
      for i, pot in taken key pot.form {
        <li style.--turn={i}>
          <svg viewBox="-16 -31 32 31" aria-hidden="true"><Vessel pot={pot}/></svg>
          <span>{pot.title()}</span>
        </li>
      }
    </ul>
    <footer>
      <button on.click={game.rewind()}><Icon name={icons.rewind}/>"Rewind"</button>
      <button class="primary" on.click={game.choose_another_door()}>
        <Icon name={icons.brick_wall}/>"New door"
      </button>
    </footer>
  </section>
}

table heading(pots_out: Int) -> Str {
  0    => "Nothing but shards"
  12   => "Every pot is out whole"
  else => "The kiln is unloaded"
}
