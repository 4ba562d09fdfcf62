// The column beside the picture.
import icons { Icon }
import widgets/tooltips
import ./game
import ./help
import ./scene/glow { Swatch }
import ./scene/pottery { Vessel }
import ./sound

pub view Panel() {
  <aside>
    <dl class="tally">
      <div><dt>"In the door"</dt><dd>"{game.wall.count_in(:doorway)}"</dd></div>
      <div><dt>"Stacked"</dt><dd>"{game.wall.count_in(:stack)}"</dd></div>
      <div><dt>"In the pit"</dt><dd>"{game.wall.count_in(:pit)}"</dd></div>
    </dl>
    <PotsInView/>
    <Legend/>
    <Settings/>
  </aside>
}

// The pots are set out as they are in the kiln, so that a blank shows where to make a hole.
view PotsInView() {
  <section>
    <h2>
      "Pots in view "
      <span class="pot-count">"{game.pots_in_view.size} of {game.firing.size}"</span>
    </h2>
    <ul class="pots">
      for pot in game.firing.sorted_by(pot => pot.foot.y) key pot.form {
        is_seen = game.pots_in_view.has(pot)
        <li class.seen={is_seen}>
          <svg viewBox="-16 -31 32 31" aria-hidden="true"><Vessel pot={pot}/></svg>
          if is_seen { <span>{pot.title()}</span> } else { <span class="sr-only">"Hidden"</span> }
        </li>
      }
    </ul>
  </section>
}

view Legend() {
  <section>
    <h2>"Follow the weight"</h2>
    <ul class="legend">
      for kilograms in [3, 20, 70] {
        <li><Swatch kilograms={F64(kilograms)}/>"{kilograms} kg"</li>
      }
    </ul>
    <p>
      "A bright line pins the bricks that it runs through. To free one, hold it and wiggle from side to side."
    </p>
  </section>
}

view Settings() {
  <footer>
    <p class="door">"No. {game.door}"</p>
    <button on.click={game.choose_another_door()}><Icon name={icons.brick_wall}/>"New door"</button>
    <button
      class="ghost icon"
      aria-label="Sound"
      data-tip="Sound"
      aria-pressed={sound.is_on}
      on.click={sound.toggle()}
    >
      <Icon name={if sound.is_on { icons.volume_2 } else { icons.volume_x }}/>
    </button>
    <button class="ghost icon" aria-label="Help" data-tip="Help" on.click={help.open()}>
      <Icon name={icons.info}/>
    </button>
    <tooltips.Tooltips/>
  </footer>
}
