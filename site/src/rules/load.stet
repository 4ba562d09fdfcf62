// Reads what each brick bears from the forces at its contacts.
import ../physics/contact { Contact }
import ../physics/vector { Vector }

// `carried` is the weight that other things put on a brick, and `squeeze` is all the pressure on
// its faces, from above, below and beside. Both are in kilograms.
pub data Load { carried: F64 = 0.0, squeeze: F64 = 0.0 }

pub fn Load.on(index: Int, contacts: [Contact]) -> Load {
  // Every contact of the brick counts once, and no other does.
  claim identical(
    result.squeeze,
    contacts.filter(it => it.first == index or it.second == index).sum(it => it.force.pressure),
  )

  var load = Load {}
  for it in contacts {
    if not it.involves(index) { continue }
    load.carried += max(thrust_on(index, it).y, 0.0)
    load.squeeze += it.force.pressure
  }

  load
}

pub fn thrust_on(index: Int, it: Contact) -> Vector {
  if it.second == index { it.thrust() } else { -it.thrust() }
}
