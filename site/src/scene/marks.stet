// What's drawn over the wall about the pots behind it.
import ../choosing
import ../game
import ../rules/opening
import ../rules/outline
import ./drawing { coordinates }
import ./pottery { Tracing, Vessel }
import ./tagging

// The pots that can come out.
pub view Marks() {
  <g class="marks">
    for index, pot in game.firing.pots key pot.form {
      if game.ways_out[index] is none { continue }
      <g class="mark" data-pot={pot.title()} transform="translate({coordinates(pot.foot)})">
        <Tracing form={pot.form}/>
      </g>
      <g
        class="tag"
        data-pot={pot.title()}
        transform="translate({coordinates(tagging.tag_of(index))})"
      >
        <circle r={tagging.radius - 0.5}/>
        <g transform="scale(0.39) translate(0 {-outline.of(pot.form).bounds.top / 2.0})">
          <Vessel pot={pot}/>
        </g>
      </g>
    }
  </g>
}

// The outline and the reach of the pot that's looked at.
pub view Plan() {
  index = choosing.looked_at else return

  if game.firing.fates[index] != :on_shelf { return }

  pot = game.firing.pots[index]

  <g class="plan" transform="translate({coordinates(pot.foot)})">
    <circle class="reach-edge" r={opening.reach}/>
    <circle class="reach" r={opening.reach}/>
    <Tracing form={pot.form}/>
    <circle class="foot" r="1.1"/>
  </g>
}
