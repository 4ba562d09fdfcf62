import ../physics/body { Body, Motion, Solid }
import ../physics/polygon { Polygon }
import ./kiln { Place }
import ./pull { Depth }

// Kilograms for each square centimeter of a brick's face.
const density = 0.02

// Who a brick is: its number, its shape and weight, and the seed of its color
// and blemishes.
pub data Identity { number: Int, solid: Solid, grain: Int }

pub data Brick {
  identity: Frozen<Identity>,
  // A stacked brick keeps the position that it was pulled from.
  motion: Motion,
  place: Place = :doorway,
  drawn: Depth = 0,
  // How many bricks were on the stack before this one.
  slot: Int = 0,
  has_fallen: Bool = false,
}

// All of a brick but its identity.
pub data Pose { motion: Motion, place: Place, drawn: Depth, slot: Int, has_fallen: Bool }

// The outline is where the brick is put.
pub fn Brick.new(number: Int, outline: Polygon, grain: Int = 0) -> Brick {
  Brick {
    identity: Frozen.of(Identity { number, solid: Solid(outline, density), grain }),
    motion: Motion { position: outline.center() },
  }
}

// Its place in the wall's list, which never changes.
pub fn Brick.index(self) -> Int { @identity.number - 1 }

// A brick is in play until it's stacked, whether it's in the door or in the pit.
pub fn Brick.is_in_play(self) -> Bool { @place != :stack }

pub fn Brick.pose(self) -> Pose {
  Pose { motion: @motion, place: @place, drawn: @drawn, slot: @slot, has_fallen: @has_fallen }
}

pub fn Brick.in_pose(self, pose: Pose) -> Brick {
  Pose { motion, place, drawn, slot, has_fallen } = pose
  Brick { identity: @identity, motion, place, drawn, slot, has_fallen }
}

pub fn Brick.outline(self) -> Polygon {
  @identity.solid.outline.placed(@motion.position, angle: @motion.angle)
}

pub fn Brick.share_drawn(self) -> F64 { F64(@drawn) / F64(pull.all_the_way) }

// As a brick comes out, less of it is left to bear on. Its joints soften, and so the weight moves
// to other paths, if there are any.
pub fn Brick.body(self) -> Body {
  if not @is_in_play() { return Body.fixed(@outline(), layer: Int(@place)) }
  firmness = max((1.0 - @share_drawn()).powi(2), 0.03)
  Body { ..Body(@identity.solid, @motion), layer: Int(@place), firmness }
}
