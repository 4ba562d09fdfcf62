// The column beside the picture.
import icons { Icon }
import widgets/tooltips
import ./address
import ./bests
import ./choosing
import ./game
import ./help
import ./rules/firing as firings { Fate }
import ./rules/pots { Pot }
import ./scene/glow { Swatch }
import ./scene/pottery { Tracing, Vessel }
import ./scene/shards { Shards }
import ./sound
import ./switch { Switch }

pub view Panel() {
  <aside>
    <dl class="tally">
      <div><dt>"In the door"</dt><dd>"{game.wall.count_in(:doorway)}"</dd></div>
      <div><dt>"Stacked"</dt><dd>"{game.wall.count_in(:stack)}"</dd></div>
      <div><dt>"In the pit"</dt><dd>"{game.wall.count_in(:pit)}"</dd></div>
    </dl>
    <Pots/>
    <Results/>
    <Legend/>
    <Settings/>
  </aside>
}

// The pots are set out as they are in the kiln, so that a blank shows where to make a hole.
view Pots() {
  firing = game.firing

  <section>
    <h2>
      "Pots in view "
      <span class="pot-count">"{game.pots_in_view.size} of {firing.pots.size}"</span>
    </h2>
    <ul class="pots">
      for index in firing.in_order() {
        pot = firing.pots[index]
        <PotButton
          index={index}
          pot={pot}
          fate={firing.fates[index]}
          is_seen={game.pots_in_view.has(pot)}
          is_marked={game.ways_out[index] is not none}
        />
      }
    </ul>
    <dl class="pot-tally">
      <div><dt>"Pots out"</dt><dd>"{firing.count_out()}"</dd></div>
      <div><dt>"Broken"</dt><dd>"{firing.count_broken()}"</dd></div>
      <div><dt>"Still inside"</dt><dd>"{firing.count_inside()}"</dd></div>
    </dl>
    <Switch/>
  </section>
}

view PotButton(index: Int, pot: Pot, fate: Fate, is_seen: Bool, is_marked: Bool) {
  // On a phone, the picture may have been scrolled away.
  fn choose() {
    Window.scroll_into_view("stage")
    choosing.choose(index)
  }

  state = match fate {
    :out(_) => "Out"
    :broken => "Broken"
    :on_shelf => if is_marked { "Can come out" } else if is_seen { "In view" } else { "Hidden" }
  }

  <li class.seen={is_seen} class.marked={is_marked} class.gone={fate != :on_shelf}>
    <button
      class="plain"
      class.looked-at={choosing.looked_at == index}
      aria-label="{pot.title()}: {state}"
      on.click={choose()}
    >
      <svg class="likeness" viewBox={pottery.view_box} aria-hidden="true">
        match fate {
          :on_shelf => <Vessel pot={pot}/>
          :out(_) => <Tracing form={pot.form}/>
          :broken => <Shards pot={pot}/>
        }
      </svg>
      if is_marked { <i><Icon name={icons.hand}/></i> }
      if is_seen or is_marked {
        <span>{pot.title()}</span>
      } else if fate != :on_shelf {
        <span>{state}</span>
      }
    </button>
  </li>
}

view Results() {
  best = bests.best else return

  <section>
    <dl class="results">
      if game.firing.score is some(it) { <div><dt>"Result"</dt><dd>{it.label()}</dd></div> }
      <div><dt>"Your best"</dt><dd>{best.label()}</dd></div>
    </dl>
    if bests.beaten is some(it) { <p class="beaten">"A new best! It was {it.label()}."</p> }
  </section>
}

view Legend() {
  <section>
    <h2>"Follow the weight"</h2>
    <ul class="legend">
      for kilograms in [3, 20, 70] {
        <li><Swatch kilograms={F64(kilograms)}/>"{kilograms} kg"</li>
      }
    </ul>
    <p>
      "A bright line pins the bricks that it runs through. To free one, hold it and wiggle from side to side."
    </p>
  </section>
}

view Settings() {
  <footer>
    <p class="door">"No. {game.door}"</p>
    <button on.click={address.choose_another_door()}>
      <Icon name={icons.brick_wall}/>"New door"
    </button>
    <button
      class="ghost icon"
      aria-label="Sound"
      data-tip="Sound"
      aria-pressed={sound.is_on}
      on.click={sound.toggle()}
    >
      <Icon name={if sound.is_on { icons.volume_2 } else { icons.volume_x }}/>
    </button>
    <button class="ghost icon" aria-label="Help" data-tip="Help" on.click={help.open()}>
      <Icon name={icons.info}/>
    </button>
    <tooltips.Tooltips/>
  </footer>
}
