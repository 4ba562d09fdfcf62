import widgets/dialog
import widgets/shortcuts
import ./game
import ./rules/opening
import ./rules/pull

type Command = rewind | replay | help

const commands: List<shortcuts.Command<Command>> = [
  shortcuts.Command { id: Command.rewind, label: "Rewind", keys: "r" },
  shortcuts.Command { id: Command.replay, label: "Replay or pause", keys: "p" },
  shortcuts.Command { id: Command.help, label: "Show this help", keys: "?" },
]

var listener = shortcuts.Listener()
var is_open = false

pub fn open() {
  game.let_go()
  @is_open = true
}

pub fn run_shortcut(event: KeyEvent) {
  if event.repeat { return }
  command = @listener.press(event, commands) else return
  match command {
    :rewind => game.rewind()
    :replay => game.replay_or_pause()
    :help => open()
  }
}

pub view Help() {
  if not @is_open { return }
  <dialog.Dialog aria-label="How to open a kiln" on.close={@is_open = false}>
    <div class="stack">
      <h2 tabindex="-1" autofocus>"How to open a kiln"</h2>
      <p>
        "Potters close a kiln with loose bricks, and take them down after the firing. No two are quite the same height, so a few carry most of the wall and others carry nothing. Get all twelve pots out whole, and stack as few bricks as you can."
      </p>
      <p>
        <b>"Press and hold"</b>
        " a brick to pull it. Your fingers can manage {pull.strength / 1000} kg. If it takes more, or nearly that, "
        <b>"wiggle"</b>
        " it from side to side as you hold."
      </p>
      <p>
        <b>"Point or tap"</b>
        " to read a brick's load. That changes nothing, and nor does holding a pinned brick still."
      </p>
      <p>
        <b>"Take a pot"</b>
        " when it's marked in gold: click or tap it, its tag on the arch, or its place in the panel. It needs an opening that it fits upright, within {opening.reach.to_fixed(0)} cm, and a wall at rest. Choose any other pot in the panel to see its outline and reach."
      </p>
      <p>
        <b>"Take pots for me,"</b>
        " the switch in the panel, takes each pot as soon as it can come out, and this browser remembers it. Rewind puts those pots back one at a time, and the switch then waits until you pull a brick or take a pot. Turning it on in the past takes the pots that are marked there, and that forgets what came after."
      </p>
      <p>
        <b>"A falling brick breaks"</b>
        " each pot that it passes, unless the standing wall hides that pot. When none is left whole inside, the door is finished. More pots is better, and then fewer bricks."
      </p>
      <p>
        <b>"Rewind"</b>
        " goes back to the moment before your last pull or pot, and mends what broke. The slider moves through the fall. Pull a brick there to try another way."
      </p>
      <p>
        <b>"Come back later."</b>
        " This browser keeps your best at every door, and the last three doors that you worked at. To begin one afresh, slide to the start and pull."
      </p>
      <p>
        <b>"With a keyboard,"</b>
        " Tab to the door and choose a brick with the arrows. Space takes hold or lets go, and Left and Right wiggle. Tab on to the pots in the panel, where Enter chooses one and Escape hides its outline."
      </p>
      <shortcuts.Sheet commands={commands}/>
      <button class="primary" on.click={@is_open = false}>"Back to the kiln"</button>
    </div>
  </dialog.Dialog>
}
