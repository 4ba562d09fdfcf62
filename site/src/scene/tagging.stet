// A press on a brick is for that brick, and a pot that can come out may be all behind bricks. So
// it also gets a tag, which hangs in a place of its own on the arch.
import ../physics/vector { Vector }
import ../rules/firing { Firing }
import ../rules/kiln
import ../rules/outline

pub const radius = 7.5

// Where each pot's tag comes, counting from the left. It's on that pot's side, and as high up.
const order = [0, 1, 10, 11, 2, 3, 8, 9, 4, 5, 6, 7]

pub fn tag_of(pot: Int) -> Vector {
  kiln.arch_point((F64(order[pot]) + 0.5) * F64(kiln.arch_stones) / F64(order.size), 61.0)
}

// The index of the pot that shows at a point where no brick is, or whose tag does.
pub fn pot_at(firing: Firing, ways_out: [Vector?], point: Vector) -> Int? {
  for index, pot in firing.pots {
    if firing.fates[index] != :on_shelf { continue }
    if ways_out[index] is not none and (point - tag_of(index)).length() <= radius { return index }
    if outline.of(pot.form).pieces.any(it => it.distance_to(point - pot.foot) <= 1.0) {
      return index
    }
  }

  none
}
