// What's drawn over the wall about the pots behind it.
import ../choosing
import ../game
import ../rules/opening
import ./drawing { coordinates }
import ./pottery { Tracing }

// The outline and the reach of the pot that's looked at.
pub view Plan() {
  index = choosing.looked_at else return

  if game.firing.fates[index] != :on_shelf { return }

  pot = game.firing.pots[index]

  <g class="plan" transform="translate({coordinates(pot.foot)})">
    <circle class="reach-edge" r={opening.reach}/>
    <circle class="reach" r={opening.reach}/>
    <Tracing form={pot.form}/>
    <circle class="foot" r="1.1"/>
  </g>
}
