// The door at one moment: every brick, wherever it has got to, the forces between them, and the
// pots behind.
import ../physics/body { Motion }
import ../physics/contact { Contact }
import ../physics/solver
import ../physics/vector { Vector }
import ./brick { Brick, Pose }
import ./firing { Fate, Firing }
import ./hand { Hand }
import ./kiln { Place }
import ./load { Load }
import ./opening
import ./pull { Grip }
import ./score { Score }
import ./spill

pub const ticks_a_second = 60

// A wall is at rest once nothing has moved faster than this for this many ticks. That's far slower
// than the eye can see, because so is a brick that has just begun to tip.
const calm_speed = 0.001
const ticks_to_rest = 12

pub type Wall {
  pub readonly bricks: List<Brick>,
  // A contact names a brick by its index. Higher indexes are the kiln's masonry.
  pub readonly contacts: List<Contact>,
  pub readonly firing: Firing,
  calm_ticks: Int,
}
  // No number is ever missing, or on two bricks.
  claim every i in 0..@bricks.size { @bricks[i].identity.number == i + 1 }

pub fn Wall.new(take bricks: List<Brick>, take firing: Firing = Firing([])) -> Wall {
  require every i in 0..bricks.size { bricks[i].identity.number == i + 1 }

  Wall { bricks, contacts: [], firing, calm_ticks: 0 }
}

// All of a wall but who its bricks and pots are, which is the same at every moment of a door.
pub data Snapshot {
  poses: List<Pose>,
  contacts: List<Contact>,
  calm_ticks: Int,
  // A save from before pots could be taken has none.
  fates: List<Fate>? = none,
  score: Score? = none,
}

pub fn Wall.snapshot(self) -> Snapshot {
  Snapshot {
    poses: @bricks.map(it => it.pose()),
    contacts: @contacts,
    calm_ticks: @calm_ticks,
    fates: @firing.fates,
    score: @firing.score,
  }
}

// This wall's bricks, at the moment of the snapshot.
pub fn Wall.restored(self, take snapshot: Snapshot) -> Wall? {
  claim if result is some(wall) {
    are_same_bricks(wall.bricks, @bricks) and identical(wall.firing.pots, @firing.pots)
  }

  Snapshot { poses, contacts, calm_ticks, fates, score } = take snapshot
  if poses.size != @bricks.size { return none }
  Wall {
    bricks: List.filled_by(poses.size, i => @bricks[i].in_pose(poses[i])),
    contacts,
    firing: try @firing.restored(fates else @firing.fates, score: score),
    calm_ticks,
  }
}

pub fn Wall.is_at_rest(self) -> Bool { @calm_ticks >= ticks_to_rest }

pub fn Wall.count_in(self, place: Place) -> Int { @bricks.count(it => it.place == place) }
pub fn Wall.fallen_count(self) -> Int { @bricks.count(it => it.has_fallen) }
pub fn Wall.load_on(self, index: Int) -> Load { Load.on(index, @contacts) }
pub fn Wall.grip_on(self, index: Int) -> Grip { pull.grip_of(@load_on(index)) }
pub fn Wall.is_pinned(self, index: Int) -> Bool { pull.feel_of(@grip_on(index)) == :pinned }

// Where a pot's foot would be as it came out, if it's on its shelf and there's an opening for it.
pub fn Wall.way_out(self, pot: Int) -> Vector? {
  if @firing.fates[pot] != :on_shelf { return none }
  opening.find(@firing.pots[pot], @bricks)
}

// That pot has gone from its shelf through an opening that it fits, and nothing else has changed.
pub spec fn Wall.is_after_taking(self, before: Wall, pot: Int, foot: Vector) -> Bool {
  before.firing.fates[pot] == :on_shelf
    and opening.fits(before.firing.pots[pot], foot, before.bricks)
    and identical(self, Wall { ..before, firing: @firing })
    and identical(@firing.pots, before.firing.pots)
    and @firing.is_scored_by(before.firing, @bricks)
    and every i in 0..@firing.fates.size {
      if i == pot {
        @firing.fates[i] is :out(_)
      } else {
        @firing.fates[i] == before.firing.fates[i]
      }
    }
}

// Takes a pot out if it can come, and gives the way that it came.
pub fn Wall.take_pot(edit self, pot: Int) -> Vector? {
  require 0 <= pot < @firing.fates.size

  claim identical(result, old @way_out(pot))
  claim if result is some(foot) {
    @is_after_taking(old self, pot, foot)
  } else {
    identical(self, old self)
  }

  foot = try @way_out(pot)
  @firing.take_pot(pot, @bricks)
  foot
}

pub spec fn are_same_bricks(now: [Brick], before: [Brick]) -> Bool {
  now.size == before.size
    and every i in 0..now.size { identical(now[i].identity, before[i].identity) }
}

spec fn Wall.depth_after(self, hand: Hand) -> Int {
  held = @bricks[hand.brick]
  grip = pull.grip_of(Load.on(hand.brick, @contacts))
  if held.place == :stack {
    held.drawn
  } else {
    min(held.drawn + pull.slide(grip, hand.wiggle), pull.all_the_way)
  }
}

spec fn stays_in(now: Brick, before: Brick) -> Bool {
  now.drawn <= before.drawn and (now.place == :stack) == (before.place == :stack)
}

// A held brick comes out by the distance that its own load allows, and is stacked only when it's
// all the way out. No other brick comes out at all.
pub spec fn Wall.is_fairly_pulled(self, before: Wall, hand: Hand?) -> Bool {
  every i in 0..@bricks.size {
    if hand is some(holding) and holding.brick == i {
      @bricks[i].drawn == before.depth_after(holding)
        and (@bricks[i].place == :stack)
          == (before.bricks[i].place == :stack or @bricks[i].drawn == pull.all_the_way)
    } else {
      stays_in(@bricks[i], before.bricks[i])
    }
  }
}

pub fn Wall.tick(edit self, hand: Hand?) {
  claim are_same_bricks(@bricks, old @bricks)
  claim @is_fairly_pulled(old self, hand)
  claim @firing.is_after_blows(old @firing, @bricks)

  if hand is some(holding) { @draw_out(holding) }
  @spill_into_pit(hand)
  before = @bricks.map(it => it.motion)
  @step(hand)
  @step(hand)
  @firing.break_behind(@bricks)
  is_calm = hand is none and @bricks.all(it => has_kept_still(before[it.index()], it.motion))
  @calm_ticks = if is_calm { min(@calm_ticks + 1, ticks_to_rest) } else { 0 }
}

// This goes by how far a brick got in a tick, since a squeezed one can have a speed and go nowhere.
fn has_kept_still(before: Motion, now: Motion) -> Bool {
  in_a_tick = Motion { velocity: now.position - before.position, spin: now.angle - before.angle }
  in_a_tick.speed() * F64(ticks_a_second) < calm_speed
}

pub fn Wall.settle(edit self, most_ticks: Int) {
  for _ in 0..most_ticks {
    if @is_at_rest() { return }
    @tick(none)
  }
}

fn Wall.draw_out(edit self, hand: Hand) {
  claim are_same_bricks(@bricks, old @bricks)
  claim @is_fairly_pulled(old self, hand)

  distance = pull.slide(@grip_on(hand.brick), hand.wiggle)
  slot = @count_in(:stack)
  edit held = @bricks[hand.brick]
  if not held.is_in_play() { return }
  held.drawn = min(held.drawn + distance, pull.all_the_way)
  if held.drawn < pull.all_the_way { return }
  held.place = :stack
  held.slot = slot
  held.motion = Motion { position: held.motion.position, angle: held.motion.angle }
}

fn Wall.spill_into_pit(edit self, hand: Hand?) {
  claim are_same_bricks(@bricks, old @bricks)
  claim every i in 0..@bricks.size {
    stays_in(@bricks[i], (old @bricks)[i])
      and (hand?.brick != i or @bricks[i].drawn == (old @bricks)[i].drawn)
  }

  for i in 0..@bricks.size {
    if hand?.brick == i or not spill.is_spilling(i, @bricks, @contacts) { continue }
    edit fallen = @bricks[i]
    fallen.place = :pit
    fallen.drawn = 0
    fallen.has_fallen = true
  }
}

fn Wall.step(edit self, hand: Hand?) {
  claim are_same_bricks(@bricks, old @bricks)
  claim every i in 0..@bricks.size {
    identical(@bricks[i], Brick { ..(old @bricks)[i], motion: @bricks[i].motion })
  }

  var bodies = @bricks.map(it => it.body())
  if hand is some(holding) {
    bodies[holding.brick].push = holding.push_on(@bricks[holding.brick])
  }

  bodies.extend(kiln.masonry)
  solver.step(edit bodies, edit @contacts)
  for i in 0..@bricks.size {
    if @bricks[i].is_in_play() { @bricks[i].motion = bodies[i].motion }
  }
}
