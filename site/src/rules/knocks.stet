// Finds the bricks that landed hard between two ticks, for dust and sound.
import ../physics/vector { Vector }
import ./wall { Wall }

// Hardness goes up to 1.
pub data Knock { point: Vector, hardness: F64, mass: F64 }

pub fn between(before: Wall, now: Wall) -> List<Knock> {
  var found = List<Knock>()
  for i, it in now.bricks {
    speed_lost = before.bricks[i].motion.velocity.y - it.motion.velocity.y
    if speed_lost < 40.0 or not it.is_in_play() { continue }
    point = Vector(it.motion.position.x, it.outline().bounds().bottom)
    found.push(Knock {
      point,
      hardness: min(speed_lost / 250.0, 1.0),
      mass: it.identity.solid.mass,
    })
  }

  found
}
