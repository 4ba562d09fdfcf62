// What's drawn over the wall about the pots behind it.
import ../choosing
import ../game
import ../physics/vector { Vector }
import ../rules/brick { Brick }
import ../rules/opening
import ../rules/outline
import ./drawing { coordinates }
import ./perspective
import ./pottery { Tracing, Vessel }
import ./tagging

// Outlines and rings leave a gap at each brick's number. A pale number can't be read against a pale
// line, even when it's painted on top.
pub view NumberGaps() {
  if choosing.looked_at is none and game.ways_out.all(it => it is none) { return }

  <mask id="clear-of-numbers" maskUnits="userSpaceOnUse" x={drawing.left} y={drawing.top}>
    <rect x={drawing.left} y={drawing.top} width="100%" height="100%" fill="#fff"/>
    <path
      class="gaps"
      d={game.wall.bricks.filter(it => it.place != :stack).map(through_number).join("")}
    />
  </mask>
}

fn through_number(it: Brick) -> Text {
  (middle, half) = (perspective.front_center(it), Vector.at_angle(it.motion.angle) * 0.9)
  "M{coordinates(middle - half)}L{coordinates(middle + half)}"
}

// The pots that can come out.
pub view Marks() {
  <g class="marks" mask="url(#clear-of-numbers)">
    for index, pot in game.firing.pots key pot.form {
      if game.ways_out[index] is none { continue }
      <g class="mark" data-pot={pot.title()} transform="translate({coordinates(pot.foot)})">
        <Tracing form={pot.form}/>
      </g>
      <g
        class="tag"
        data-pot={pot.title()}
        transform="translate({coordinates(tagging.tag_of(index))})"
      >
        <circle r={tagging.radius - 0.5}/>
        <g transform="scale(0.39) translate(0 {-outline.of(pot.form).bounds.top / 2.0})">
          <Vessel pot={pot}/>
        </g>
      </g>
    }
  </g>
}

// The outline and the reach of the pot that's looked at.
pub view Plan() {
  index = choosing.looked_at else return

  if game.firing.fates[index] != :on_shelf { return }

  pot = game.firing.pots[index]

  <g mask="url(#clear-of-numbers)">
    <g class="plan" transform="translate({coordinates(pot.foot)})">
      <circle class="reach-edge" r={opening.reach}/>
      <circle class="reach" r={opening.reach}/>
      <Tracing form={pot.form}/>
      <circle class="foot" r="1.1"/>
    </g>
  </g>
}
