// The address has the door's number, so a link gives someone else the same door.
import router

const doors = 9999

type Door = Int where 1 <= it <= doors

pub live door: Int = Door.of(router.query("door")?.to_int() else 1) else 1

pub fn choose_another_door() {
  another = (@door + Random.below(doors - 1)) % doors + 1
  router.push("?door={another}")
}
