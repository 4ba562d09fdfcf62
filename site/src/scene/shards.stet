// A broken pot, with its foot at the origin.
import random
import ../physics/polygon { Polygon }
import ../physics/vector { Vector }
import ../rules/pots { Pot }
import ./drawing { path_of, placement }

// A shard's outline is centered, and `origin` is where it was in the whole pot.
data Shard { outline: Polygon, origin: Vector, resting: Vector, angle: F64, color: Literal }

// The style sheet bursts the pot apart, if it `is_breaking` as it appears.
pub view Shards(pot: Pot, is_breaking: Bool = false) {
  var is_bursting = is_breaking

  <g class="shards" class.bursting={@is_bursting}>
    for i, shard in shatter(pot) key i {
      from = shard.origin - shard.resting
      <g transform={placement(shard.resting, 0.0)}>
        <path
          d={path_of(shard.outline.placed(Vector {}, angle: shard.angle))}
          fill={shard.color}
          style.--from-x="{from.x}px"
          style.--from-y="{from.y}px"
          style.--from-angle="{-shard.angle}rad"
          style.--aside="{shard.origin.x * 2.0}px"
        />
      </g>
    }
  </g>
}

// Each band of the pot's profile cracks from corner to corner.
fn shatter(pot: Pot) -> List<Shard> {
  var rng = random.new(u64(Int(pot.form))), shards = List<Shard>()
  profile = pot.form.profile()
  for band in reverse 1..profile.size {
    (low, high) = (profile[band - 1], profile[band])
    (low_left, high_left) = (Vector(-low.x, low.y), Vector(-high.x, high.y))
    for corners in [[high_left, high, low_left], [high, low, low_left]] {
      piece = Polygon { corners: corners.list() }
      outline = Polygon { corners: corners.map(it => (it - piece.center()) * 0.6) }
      angle = rng.float() * 1.6 - 0.8
      bottom = outline.placed(Vector {}, angle: angle).bounds().bottom
      shards.push(Shard {
        outline,
        origin: piece.center(),
        resting: Vector(rng.float() * 15.0 - 7.5, -bottom),
        angle,
        color: if band > 4 { pot.glaze.run } else { pot.glaze.color },
      })
    }
  }

  shards
}
