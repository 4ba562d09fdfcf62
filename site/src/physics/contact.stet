import ./body { Body }
import ./force { Force }
import ./touch { Touch }
import ./vector { Vector }

// A brick that's struck hard can end a step deep inside another, which was out of its reach when
// the step began. Nothing paid for that squeeze, and as a spring it would fling them apart. So a
// joint takes up at most this many centimeters of such an overlap in each step.
const most_taken_up = 0.05

// A point where two bodies meet. They're given by their indexes, and the first is the lower.
pub data Contact {
  first: Int,
  second: Int,
  point: Vector,
  normal: Vector,
  gap: F64,
  // How far friction has been stretched since the joint last slipped. Remembering it is what lets a
  // joint hold still under a sideways load, and not creep.
  shear: F64 = 0.0,
  force: Force = Force(),
}

pub fn Contact.involves(self, index: Int) -> Bool { @first == index or @second == index }

// The force on the second body. The first gets its opposite.
pub fn Contact.thrust(self) -> Vector {
  @normal * @force.pressure + @normal.quarter_turn() * @force.friction
}

// Finds each contact that may bear within `seconds`, in order of their bodies. One that was among
// the `earlier` ones keeps its force and its shear.
pub fn find_all(bodies: [Body], earlier: [Contact], seconds: F64) -> List<Contact> {
  var contacts = List<Contact>()
  reaches = bodies.map(it => 0.03 + it.motion.speed() * seconds)
  for first, one in bodies {
    for second in first + 1..bodies.size {
      other = bodies[second]
      reach = reaches[first] + reaches[second]
      if not may_meet(one, other, reach) { continue }
      known = between_pair(earlier, first, second)
      for found in touch.between(one.hull, other.hull, reach) {
        contacts.push(carried_over(first, second, found, known))
      }
    }
  }

  contacts
}

fn may_meet(one: Body, other: Body, reach: F64) -> Bool {
  one.hull.bounds.is_within(reach, other.hull.bounds)
    and one.layer == other.layer
    and not (one.is_fixed() and other.is_fixed())
}

fn between_pair(contacts: [Contact], first: Int, second: Int) -> [Contact] {
  start =
    contacts.partition_point(it => it.first < first or (it.first == first and it.second < second))
  var end = start
  while end < contacts.size and contacts[end].first == first and contacts[end].second == second {
    end += 1
  }

  contacts[start..end]
}

fn carried_over(first: Int, second: Int, found: Touch, known: [Contact]) -> Contact {
  var contact = Contact { first, second, point: found.point, normal: found.normal, gap: found.gap }
  var nearest = 1.0, deepest = 0.0
  for earlier in known {
    deepest = min(deepest, earlier.gap)
    distance = (earlier.point - found.point).length()
    if distance < nearest {
      nearest = distance
      contact.shear = earlier.shear
      contact.force = earlier.force
    }
  }

  contact.gap = max(found.gap, deepest - most_taken_up)
  contact
}
