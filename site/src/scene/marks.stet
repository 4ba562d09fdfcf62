// What's drawn over the wall about the pots behind it.
import ../choosing
import ../game
import ../physics/vector { Vector }
import ../rules/brick { Brick }
import ../rules/opening
import ../rules/outline
import ./drawing { coordinates }
import ./perspective
import ./pottery { Tracing, Vessel }
import ./tagging

const gap_radius = 2.7

// Outlines and rings leave a gap at each brick's number. A pale number can't be read against a pale
// line, even when it's painted on top. This isn't a mask, which would slow every frame of a pull.
pub view NumberGaps() {
  if choosing.looked_at is none and game.ways_out.all(it => it is none) { return }

  <clipPath id="clear-of-numbers">
    <path
      clip-rule="evenodd"
      d="{drawing.frame_path}{numbers_in_sight(game.wall.bricks).map(gap_at).join("")}"
    />
  </clipPath>
}

// Two gaps in one place would cancel out, so a number that's behind a nearer one gets none.
fn numbers_in_sight(bricks: [Brick]) -> List<Vector> {
  var middles = List<Vector>()
  for it in reverse bricks
      .filter(it => it.is_in_play())
      .sorted_by(it => (it.drawn, it.place == :pit)) {
    middle = perspective.front_center(it)
    if middles.all(nearer => (middle - nearer).length() > 1.6 * gap_radius) { middles.push(middle) }
  }

  middles
}

fn gap_at(middle: Vector) -> Text {
  "M{middle.x.round_to(1)} {middle.y.round_to(1)}m0 {-gap_radius}a{gap_radius} {gap_radius} 0 1 0 0.01 0z"
}

// The pots that can come out.
pub view Marks() {
  <g class="marks" clip-path="url(#clear-of-numbers)">
    for index, pot in game.firing.pots key pot.form {
      if game.ways_out[index] is none { continue }
      <g class="mark" data-pot={pot.title()} transform="translate({coordinates(pot.foot)})">
        <Tracing form={pot.form}/>
      </g>
      <g
        class="tag"
        data-pot={pot.title()}
        transform="translate({coordinates(tagging.tag_of(index))})"
      >
        <circle r={tagging.radius - 0.5}/>
        <g transform="scale(0.39) translate(0 {-outline.of(pot.form).bounds.top / 2.0})">
          <Vessel pot={pot}/>
        </g>
      </g>
    }
  </g>
}

// The outline and the reach of the pot that's looked at.
pub view Plan() {
  index = choosing.looked_at else return

  if game.firing.fates[index] != :on_shelf { return }

  pot = game.firing.pots[index]

  <g clip-path="url(#clear-of-numbers)">
    <g class="plan" transform="translate({coordinates(pot.foot)})">
      <circle class="reach-edge" r={opening.reach}/>
      <circle class="reach" r={opening.reach}/>
      <Tracing form={pot.form}/>
      <circle class="foot" r="1.1"/>
    </g>
  </g>
}
