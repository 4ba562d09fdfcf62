// How a brick's load decides how hard it is to pull out. These are whole numbers, so that the rules
// can be proved exactly.
import ../physics/force
import ./load { Load }

// How far a brick has been drawn out of the wall, in millionths.
pub const all_the_way = 1_000_000
pub type Depth = Int where 0 <= it <= all_the_way

// The friction that holds a brick in, in grams.
pub type Grip = Int where 0 <= it <= 1_000_000_000

// How briskly a brick is being wiggled, in percent.
pub type Wiggle = Int where 0 <= it <= 100

// The grams that fingertips can pull with.
pub const strength = 15_000

pub table Feel | label: Str {
  loose        | "Slides freely"
  snug         | "Drags"
  stubborn     | "Drags hard: wiggle it"
  pinned       | "Pinned: wiggle it"
}

pub fn grip_of(load: Load) -> Grip {
  // The grip is seven tenths of the pressure on the brick, to the gram.
  claim if 0.0 <= load.squeeze <= 1e6 { (F64(result) - 700.0 * load.squeeze).abs() <= 1.001 }

  (force.roughness * load.squeeze * 1000.0).to_int_clamped(low: 0, high: 1_000_000_000)
}

pub fn feel_of(grip: Grip) -> Feel {
  claim (result == :pinned) == (slide(grip, 0) == 0)

  // A loose brick comes out in a second, which is 60 ticks.
  claim if result == :loose { 60 * slide(grip, 0) >= all_the_way }

  // Any other does in five, with half a second to spare for taking hold, or it asks for a wiggle.
  claim result.label.contains("wiggle") or 270 * slide(grip, 0) >= all_the_way

  if grip >= strength { return :pinned }
  if grip > 13_000 { :stubborn } else if grip > 6000 { :snug } else { :loose }
}

// How far a held brick comes out in one tick. A steady pull moves it by whatever strength the grip
// leaves over, and wiggling walks it out a corner at a time.
pub fn slide(grip: Grip, wiggle: Wiggle) -> Depth {
  claim if wiggle == 0 { (result > 0) == (grip < 15_000) }

  // No brick is stuck for good, and none comes out in under a quarter of a second.
  claim if wiggle > 0 { result > 0 }
  claim 15 * result < all_the_way

  2 * max(strength - grip, 0) + walk(grip, wiggle)
}

fn walk(grip: Grip, wiggle: Wiggle) -> Int { wiggle + wiggle * 5_000_000 / (30_000 + grip) }

pub proof fn more_grip_is_never_easier(light: Grip, heavy: Grip, wiggle: Wiggle) {
  require light < heavy

  claim slide(heavy, wiggle) <= slide(light, wiggle)
  claim if light < strength { slide(heavy, wiggle) < slide(light, wiggle) }
}

pub proof fn more_wiggling_never_hurts(grip: Grip, gentle: Wiggle, brisk: Wiggle) {
  require gentle <= brisk

  claim slide(grip, gentle) <= slide(grip, brisk)
}
