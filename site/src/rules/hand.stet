// A hand that has hold of a brick. It pulls for as long as it holds on, and can rock the brick from
// side to side.
import ./brick { Brick }
import ./pull { Wiggle }

// The centimeters by which a hand tries to rock a brick each way.
const play = 0.8

pub type Hand {
  // The index of the brick.
  pub readonly brick: Int,
  // From -1 for hard left to 1 for hard right.
  pub readonly lean: F64,
  pub readonly wiggle: Wiggle,
  home_x: F64,
}

pub fn Hand.new(held: Brick) -> Hand {
  Hand { brick: held.index(), lean: 0.0, wiggle: 0, home_x: held.motion.position.x }
}

// Whether the hand took hold of its brick where it lies among these.
pub spec fn Hand.began_among(self, bricks: [Brick]) -> Bool {
  0 <= @brick < bricks.size and identical(@home_x, bricks[@brick].motion.position.x)
}

// Only a change of lean counts as wiggling, so dragging on and on in one direction does no good.
pub fn Hand.rock(edit self, change: F64) {
  lean = (@lean + change).clamp(-1.0, 1.0)
  gained = ((lean - @lean).abs() * 45.0).round().to_int_clamped(low: 0, high: 100)
  @wiggle = min(@wiggle + gained, 100)
  @lean = lean
}

// A wiggle dies away in about half a second.
pub fn Hand.tick(edit self) { @wiggle = @wiggle * 15 / 16 }

// The sideways force on the brick, in kilograms, which is that of a damped spring.
pub fn Hand.push_on(self, held: Brick) -> F64 {
  stretch = (@home_x + @lean * play - held.motion.position.x).clamp(-play, play)
  held.identity.solid.mass * (5.0 * stretch - 0.1 * held.motion.velocity.x)
}
