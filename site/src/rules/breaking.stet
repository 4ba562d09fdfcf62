// Which pots the falling bricks break.
import ../physics/touch { Hull }
import ./brick { Brick }
import ./in_view { is_in_view }
import ./outline
import ./pots { Pot }
import ./spill

// A brick that only shifts or settles never goes down this fast.
fn is_falling(it: Brick) -> Bool {
  it.is_in_play() and it.motion.velocity.y > spill.falling_speed
}

fn is_standing(it: Brick) -> Bool { it.place == :doorway and not is_falling(it) }

pub fn is_struck(pot: Pot, bricks: [Brick]) -> Bool {
  shape = outline.of(pot.form)
  bricks.any(it => is_falling(it) and shape.overlaps(pot.foot, Hull(it.outline())))
    and is_in_view(pot, bricks.filter(is_standing))
}
