// What shows around a brick that resists being pulled: its groan, and the grit from its joints.
import ../physics/vector { Vector }
import ../rules/pull { Grip }
import ../rules/wall { Wall }
import ./drawing { coordinates }
import ./perspective

// A brick that drags only scrapes. One that's pinned groans, and loudly if it's pinned three times
// over.
fn groan(grip: Grip) -> Str {
  if grip < pull.strength {
    "scrrr"
  } else if grip < 3 * pull.strength {
    "grrnk"
  } else {
    "GRRRNNK"
  }
}

expect [14_999, 15_000, 44_999, 45_000].map(groan) == ["scrrr", "grrnk", "grrnk", "GRRRNNK"]

pub view Strain(wall: Wall, index: Int) {
  grip = wall.grip_on(index)
  bounds = perspective.front_of(wall.bricks[index]).bounds()
  middle = Vector(bounds.left + bounds.right, bounds.top + bounds.bottom) / 2.0
  size = (0.7 + min(F64(grip) / 100_000.0, 0.7)).round_to(1)

  <path class="grit" d={grit(wall, index)}/>
  <g class="groan">
    for side, x in [bounds.left, bounds.right] key side {
      <path
        d="M1.2 -1.6q1 1.6 0 3.2M2.8 -2.6q1.6 2.6 0 5.2M4.4 -3.6q2.2 3.6 0 7.2"
        transform="translate({coordinates(Vector(x, middle.y))}) rotate({180 - 180 * side}) scale({size})"
      />
    }
    <text x={middle.x.round_to(1)} y={(bounds.top - 3.5).round_to(1)} font-size={size * 4.6}>
      {groan(grip)}
    </text>
  </g>
}

// Grit runs from each point where the brick is pressed hard, and further from the hardest.
fn grit(wall: Wall, index: Int) -> Text {
  var path = ""
  for it in wall.contacts {
    if it.involves(index) and it.force.pressure > 3.0 {
      fall = min(8.0 + it.force.pressure / 2.0, 24.0).round()
      path.add(
        "M{coordinates(it.point)}q1 2 1.2 {fall}M{coordinates(it.point)}q-1 1 -1.2 {fall / 2.0}"
      )
    }
  }

  path
}
