// The door at one moment: every brick, wherever it has got to, and the forces between them.
import ../physics/contact { Contact }
import ../physics/solver
import ./brick { Brick }
import ./kiln

pub const ticks_a_second = 60

// A wall is at rest once nothing has moved faster than this for this many ticks.
const calm_speed = 0.04
const ticks_to_rest = 12

pub type Wall {
  pub readonly bricks: List<Brick>,
  // A contact names a brick by its index. Higher indexes are the kiln's masonry.
  pub readonly contacts: List<Contact>,
  calm_ticks: Int,
}
  // No number is ever missing, or on two bricks.
  claim every i in 0..@bricks.size { @bricks[i].identity.number == i + 1 }

pub fn Wall.new(take bricks: List<Brick>) -> Wall {
  require every i in 0..bricks.size { bricks[i].identity.number == i + 1 }

  Wall { bricks, contacts: [], calm_ticks: 0 }
}

pub fn Wall.is_at_rest(self) -> Bool { @calm_ticks >= ticks_to_rest }

pub fn Wall.tick(edit self) {
  @step()
  @step()
  is_calm = @bricks.all(it => it.motion.speed() < calm_speed)
  @calm_ticks = if is_calm { min(@calm_ticks + 1, ticks_to_rest) } else { 0 }
}

pub fn Wall.settle(edit self, most_ticks: Int) {
  for _ in 0..most_ticks {
    if @is_at_rest() { return }
    @tick()
  }
}

fn Wall.step(edit self) {
  var bodies = @bricks.map(it => it.body())
  bodies.extend(kiln.masonry)
  solver.step(edit bodies, edit @contacts)
  for i in 0..@bricks.size { @bricks[i].motion = bodies[i].motion }
}
