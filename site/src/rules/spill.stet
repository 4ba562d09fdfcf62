// The door is one brick thick, so a brick that really falls doesn't land neatly inside it. The
// solver is flat and can't work that out, so this rule says when a brick tumbles out into the pit.
import ../physics/contact { Contact }
import ../physics/touch { Hull }
import ./brick { Brick }
import ./load { Load }

// This is the speed after a drop of about half a course.
pub const falling_speed = 70.0

const toppling_speed = 40.0
const toppling_angle = 0.4

pub fn is_spilling(index: Int, bricks: [Brick], contacts: [Contact]) -> Bool {
  it = bricks[index]
  it.place == :doorway
    and is_tumbling(it)
    and Load.on(index, contacts).squeeze < 3.0 * it.identity.solid.mass
    and has_room_in_pit(it, bricks)
}

fn is_tumbling(it: Brick) -> Bool {
  it.motion.velocity.y > falling_speed
    or (it.motion.angle.abs() > toppling_angle and it.motion.speed() > toppling_speed)
}

fn has_room_in_pit(it: Brick, bricks: [Brick]) -> Bool {
  hull = Hull(it.outline())
  bricks.all(other => other.place != :pit or touch.overlap(hull, Hull(other.outline())) < 0.05)
}
