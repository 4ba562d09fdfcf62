// Turns the forces in a wall into strands, each of which carries one joint's force from the inside
// of one brick to the inside of the next.
import ../physics/vector { Vector }
import ./kiln { Place }
import ./wall { Wall }

// A strand crosses its joint at the center of pressure, and in the direction of the force.
pub data Strand { from: Vector, through: Vector, to: Vector, direction: Vector, kilograms: F64 }

// All the contacts between one pair of bodies.
data Joint { first: Int, second: Int, center: Average = Average {}, thrust: Vector = Vector {} }

data Average { total: Vector = Vector {}, weight: F64 = 0.0 }

fn Average.add(edit self, point: Vector, weight: F64) {
  @total += point * weight
  @weight += weight
}

fn Average.point(self) -> Vector { @total / @weight }

pub fn strands(wall: Wall, place: Place) -> List<Strand> {
  joints = joints_in(wall, place)

  // A brick's strands meet at a hub, which is nearest to the largest forces, counting its own
  // weight.
  var hubs = List.filled(wall.bricks.size, Average {})
  for i, it in wall.bricks { hubs[i].add(it.motion.position, it.identity.solid.mass) }
  for joint in joints {
    for index in [joint.first, joint.second] {
      if index < hubs.size { hubs[index].add(joint.center.point(), joint.thrust.length()) }
    }
  }

  joints.map(joint => {
    through = joint.center.point()
    direction = joint.thrust.unit()

    // A strand that reaches the kiln's masonry goes a little way into it.
    to = hubs.get(joint.second)?.point() else (through + direction * 2.0)
    Strand {
      from: hubs[joint.first].point(),
      through,
      to,
      direction,
      kilograms: joint.thrust.length(),
    }
  })
}

// The contacts of a pair are next to each other in the list.
fn joints_in(wall: Wall, place: Place) -> List<Joint> {
  var joints = List<Joint>()
  for it in wall.contacts {
    if it.force.pressure < 0.01 or wall.bricks[it.first].place != place { continue }
    if not (joints.last() is some(last) and last.first == it.first and last.second == it.second) {
      joints.push(Joint { first: it.first, second: it.second })
    }

    edit joint = joints[joints.size - 1]
    joint.center.add(it.point, it.force.pressure)
    joint.thrust += it.thrust()
  }

  joints
}
