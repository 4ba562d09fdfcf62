import random
import ../physics/touch { Hull }
import ../physics/vector { Vector }
import ../rules/brick { Brick, Identity }
import ./drawing { coordinates, path_of, placement }
import ./perspective

pub view FlushBrick(it: Brick, is_straining: Bool) {
  <g
    class="brick flush"
    class.straining={is_straining}
    data-number={it.identity.number}
    transform={placement(it.motion.position, it.motion.angle)}
  >
    <Face identity={it.identity} is_ashen={it.place == :pit}/>
  </g>
}

pub view RaisedBrick(it: Brick, is_straining: Bool) {
  center = perspective.front_center(it)
  shadow = perspective.front_of(it).placed(Vector(1.5, 4.0) * it.share_drawn())

  <path class="shadow" d={path_of(shadow)}/>
  <path class="scorched" d={perspective.outer_faces(it)}/>
  <g
    class="brick"
    class.straining={is_straining}
    data-number={it.identity.number}
    transform="{placement(center, it.motion.angle)} scale({perspective.magnification(it)})"
  >
    <Face identity={it.identity} is_ashen={it.place == :pit}/>
  </g>
}

// The style sheet carries it over from where it came out, unless it was here as the door loaded.
pub view StackedBrick(it: Brick, position: Vector, is_arriving: Bool) {
  var is_carried = is_arriving

  from = perspective.front_center(it) - position

  <g class="brick" data-number={it.identity.number} transform={placement(position, 0.0)}>
    <g
      class.carried={@is_carried}
      style.--from-x="{from.x}px"
      style.--from-y="{from.y}px"
      style.--from-angle="{it.motion.angle}rad"
    >
      <Face identity={it.identity}/>
    </g>
  </g>
}

// A brick looks the same wherever it goes, since its face is drawn from its identity alone. One
// that lies where it fell has a film of ash over that.
view Face(identity: Frozen<Identity>, is_ashen: Bool = false) {
  grain = identity.grain
  outline = identity.solid.outline

  <path
    class="clay"
    d={path_of(outline)}
    fill="hsl({20 + grain % 9} {22 + grain / 13 % 13}% {30 + grain / 169 % 11}%)"
  />
  <path class="lit-edge" d={edges_facing(identity, Vector(-0.5, -0.8))}/>
  <path class="shaded-edge" d={edges_facing(identity, Vector(0.5, 0.8))}/>
  if is_ashen { <path class="ash" d={path_of(outline)}/> }
  <path class="specks" d={specks(identity)}/>
  <Number number={identity.number}/>
}

view Number(number: Int) { <text class="number" y="1.2">"{number}"</text> }

// The lines run over a flush brick's face, so its number is painted apart from it, on top of them.
pub view NumberOnTop(it: Brick, is_straining: Bool) {
  <g class.shuddering={is_straining} transform={placement(it.motion.position, it.motion.angle)}>
    <Number number={it.identity.number}/>
  </g>
}

fn edges_facing(identity: Identity, direction: Vector) -> Text {
  var path = ""
  for side in identity.solid.outline.sides() {
    if side.normal.dot(direction) < 0.3 { continue }
    inset = side.normal * -0.25
    path.add("M{coordinates(side.from + inset)}L{coordinates(side.to + inset)}")
  }

  path
}

fn specks(identity: Identity) -> Text {
  face = Hull(identity.solid.outline)
  var rng = random.new(u64.wrap(identity.grain))
  var path = ""
  for _ in 0..26 {
    speck = Vector(rng.float() * 22.0 - 11.0, rng.float() * 8.0 - 4.0)
    if face.distance_to(speck) <= -0.7 { path.add("M{coordinates(speck)}h0.{rng.below(4)}") }
  }

  path
}
