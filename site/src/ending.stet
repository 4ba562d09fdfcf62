// The card that shows off a finished door's pots. It isn't modal, so time can still be wound and
// bricks pulled.
import icons { Icon }
import page
import ./address
import ./bests
import ./board
import ./game
import ./scene/pottery { Vessel }

type Showing = waiting | open | closed

var showing = Showing.waiting
live score = game.firing.score

task begin_again {
  restart on game.door, @score

  @showing = :waiting
}

// It doesn't hide the last pot's journey, or the fall that broke it.
task open_when_still {
  run while @showing == :waiting and @score is not none and not game.is_moving and not board.is_busy

  @showing = :open
}

task make_way {
  run while @showing == :open and (game.is_pulling or game.playback is :rewinding(_))

  @showing = :closed
}

type Button = close | rewind | new_door

// The card goes with the first press, so a second would land on whatever was behind the button. A
// shield stays in the button's place until the presses have stopped.
data Shield { key button: Button, box: page.Rect }

const shield_time = 1500ms

var shields: List<Shield> = []

fn press(button: Button) {
  if page.rect("#card-{button.name}") is some(box) { shield(button, box) }
  match button {
    :close => @showing = :closed
    :rewind => game.rewind()
    :new_door => address.choose_another_door()
  }
}

action shield(button: Button, box: page.Rect) {
  restart if running for button

  @shields.retain(it => it.button != button)
  @shields.push(Shield { button, box })
  await sleep(shield_time)
  @shields.retain(it => it.button != button)
}

pub view Ending() {
  <Card/>
  for it in @shields {
    <div
      class="shield"
      style.left="{it.box.x}px"
      style.top="{it.box.y}px"
      style.width="{it.box.width}px"
      style.height="{it.box.height}px"
      on.pointerdown.prevent={shield(it.button, it.box)}
    ></div>
  }
}

view Card() {
  if @showing != :open { return }

  reached = @score else return
  pots_out = game.firing.pots_out()

  <section class="ending" aria-label="Your result">
    <button
      id="card-close"
      class="ghost icon close"
      aria-label="Close the result"
      on.click={press(:close)}
    >
      <Icon name={icons.x}/>
    </button>
    <h2>{heading(pots_out.size)}</h2>
    <p class="result">
      {reached.label()}
      if pots_out.size < game.firing.pots.size { ", and {game.firing.count_broken()} broken" }
    </p>
    <p role="status">
      if bests.beaten is some(it) {
        <b class="beaten">"A new best! It was {it.label()}."</b>
      } else if bests.best is some(it) {
        "Your best at door {game.door} is {it.label()}."
      }
    </p>
    if bests.has_failed { <p>"Your best result couldn't be saved."</p> }
    <ul>
      for i, pot in pots_out key pot.form {
        <li style.--turn={i}>
          <svg viewBox={pottery.view_box} aria-hidden="true"><Vessel pot={pot}/></svg>
          <span>{pot.title()}</span>
        </li>
      }
    </ul>
    <footer>
      <button id="card-rewind" on.click={press(:rewind)}>
        <Icon name={icons.rewind}/>"Rewind"
      </button>
      <button id="card-new_door" class="primary" on.click={press(:new_door)}>
        <Icon name={icons.brick_wall}/>"New door"
      </button>
    </footer>
  </section>
}

table heading(pots_out: Int) -> Str {
  0    => "Nothing but shards"
  12   => "Every pot is out whole"
  else => "The kiln is unloaded"
}
