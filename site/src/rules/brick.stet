import ../physics/body { Body, Motion, Solid }
import ../physics/polygon { Polygon }
import ./kiln { Place }

// Kilograms for each square centimeter of a brick's face.
const density = 0.02

// Who a brick is: the number that's stamped on it, its shape and weight, and the seed of its color
// and blemishes.
pub data Identity { number: Int, solid: Solid, grain: Int }

pub data Brick { identity: Frozen<Identity>, motion: Motion, place: Place = :doorway }

// The outline is where the brick is put.
pub fn Brick.new(number: Int, outline: Polygon, grain: Int = 0) -> Brick {
  Brick {
    identity: Frozen.of(Identity { number, solid: Solid(outline, density), grain }),
    motion: Motion { position: outline.center() },
  }
}

pub fn Brick.outline(self) -> Polygon {
  @identity.solid.outline.placed(@motion.position, angle: @motion.angle)
}

pub fn Brick.body(self) -> Body {
  Body { ..Body(@identity.solid, @motion), layer: Int(@place) }
}
