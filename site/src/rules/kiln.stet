// The parts of the kiln that never move. The origin is the middle of the doorway's sill.
import math { pi }
import ../physics/body { Body }
import ../physics/polygon { Polygon, Side }
import ../physics/touch { Hull }
import ../physics/vector { Vector }

pub const half_width = 52.0
pub const jamb_height = 70.0
pub const arch_stones = 17

// The stoking pit is in front of the doorway, and catches the bricks that fall out of it.
pub const pit_half_width = 76.0
pub const pit_depth = 30.0

// A brick only meets those that are in the same place.
pub type Place = doorway | pit | stack

pub const masonry: List<Body> = doorway_masonry() + pit_masonry()
pub const doorway_stones: List<Hull> = doorway_masonry().map(it => it.hull)

// The joints between the arch's stones are counted from 0, on the left.
pub fn arch_point(joint: F64, radius: F64) -> Vector {
  Vector(0.0, -jamb_height) + Vector.at_angle(pi + pi * joint / F64(arch_stones)) * radius
}

pub fn arch_stone(index: Int, thickness: F64) -> Polygon {
  (left, right, outer) = (F64(index), F64(index + 1), half_width + thickness)
  Polygon {
    corners: [
      arch_point(left, outer),
      arch_point(right, outer),
      arch_point(right, half_width),
      arch_point(left, half_width),
    ],
  }
}

// Half the width of the doorway at this y, which is 0 above the arch.
pub fn half_width_at(y: F64) -> F64 {
  rise = max(-y - jamb_height, 0.0)
  max(half_width * half_width - rise * rise, 0.0).sqrt()
}

// Trims a brick, as a potter would, so that it goes under the arch with a little room to spare.
pub fn trim_to_arch(take outline: Polygon) -> Polygon {
  radius = half_width - 0.5
  var trimmed = outline
  if trimmed.bounds().top > -jamb_height { return trimmed }
  for i in 0..arch_stones {
    trimmed = trimmed.cut(Side(arch_point(F64(i), radius), arch_point(F64(i + 1), radius)))
  }

  trimmed
}

// These stop a thrown brick from leaving the picture. Only their foot is drawn.
pub fn yard_walls(height: F64) -> List<Polygon> {
  [Polygon.rectangle(-2000.0, -height, -146.5, 0.0), Polygon.rectangle(146.5, -height, 2000.0, 0.0)]
}

// A floor between two banks, which are wider than any brick could be thrown.
fn trough(half: F64, top: F64, floor: F64) -> List<Polygon> {
  [
    Polygon.rectangle(-half - 50.0, floor, half + 50.0, floor + 50.0),
    Polygon.rectangle(-2000.0, top, -half, floor),
    Polygon.rectangle(half, top, 2000.0, floor),
  ]
}

fn doorway_masonry() -> List<Body> {
  arch = List.filled_by(arch_stones, i => arch_stone(i, 20.0))
  (trough(half_width, -jamb_height, 0.0) + arch).map(
    it => Body.fixed(it, layer: Int(Place.doorway))
  )
}

fn pit_masonry() -> List<Body> {
  (trough(pit_half_width, 0.0, pit_depth) + yard_walls(2000.0)).map(
    it => Body.fixed(it, layer: Int(Place.pit))
  )
}
