// Turns what the pointer and the keys do over the door into moves of the hand.
import ./choosing
import ./game
import ./physics/vector { Vector }
import ./rules/neighbors { Arrow }
import ./scene/drawing
import ./scene/perspective
import ./scene/tagging

// Moving the pointer this far rocks a brick from the middle to one side.
const rock_pixels = 16.0

// A pointer can slip this far to either side of where it was pressed, and not be wiggling.
const slip_pixels = 4.0

var pointed_at: Int? = none
pub var is_over_pot = false

// This is the pointer that has hold of a brick. A second finger is ignored.
var holder: Int? = none

// Where across the window it was pressed, until it has gone further than a slip.
var pressed_at: F64? = none

// The index of the brick that's held, or else of the one that's pointed at.
pub live chosen: Int? = game.in_hand else if_in_play(@pointed_at)

fn if_in_play(index: Int?) -> Int? {
  if (try game.wall.bricks.get(try index)).is_in_play() { index } else { none }
}

fn point_of(event: PointerEvent) -> Vector {
  Vector(event.x, event.y) * (drawing.width / event.width) + Vector(drawing.left, drawing.top)
}

fn brick_under(event: PointerEvent) -> Int? {
  perspective.brick_at(game.wall.bricks, point_of(event))
}

fn pot_under(event: PointerEvent) -> Int? {
  tagging.pot_at(game.firing, game.ways_out, point_of(event))
}

pub fn press(event: PointerEvent) {
  if event.button != 0 or (game.in_hand is not none and @holder is not none) { return }
  @pointed_at = brick_under(event)
  @holder = event.id
  @pressed_at = event.client_x
  if @pointed_at is some(index) {
    if event.touch { game.touch(index) } else { game.grab(index) }
  } else if pot_under(event) is some(pot) {
    choosing.choose(pot)
  } else {
    choosing.look_away()
  }
}

pub fn move(event: PointerEvent) {
  if game.in_hand is none {
    @pointed_at = brick_under(event)
    @is_over_pot = @pointed_at is none and pot_under(event) is not none
  } else if @holder == event.id {
    wiggle(event)
  }
}

fn wiggle(event: PointerEvent) {
  start = @pressed_at else return game.rock(event.dx / rock_pixels)
  if (event.client_x - start).abs() <= slip_pixels { return }
  @pressed_at = none
  game.rock((event.client_x - start) / rock_pixels)
}

pub fn release(event: PointerEvent) {
  if @holder != event.id { return }
  @holder = none
  game.let_go()
}

// A finger leaves whenever it's lifted, and the brick that it tapped stays chosen.
pub fn leave(event: PointerEvent) {
  if not event.touch { @pointed_at = none }
}

pub fn press_key(event: KeyEvent) {
  if event.ctrl or event.alt or event.meta { return }
  match event.key {
    "ArrowLeft" => steer(:left)
    "ArrowRight" => steer(:right)
    "ArrowUp" => steer(:up)
    "ArrowDown" => steer(:down)
    " " | "Enter" => if not event.repeat { take_or_leave() }
    "Escape" => game.let_go()
    else => return
  }

  event.prevent_default()
}

fn steer(arrow: Arrow) {
  if game.in_hand is not none {
    if arrow == :left { game.rock(-2.0) }
    if arrow == :right { game.rock(2.0) }
    return
  }

  // With no brick chosen, an arrow finds the one that's nearest to the last, or to the door's
  // middle.
  bricks = game.wall.bricks
  found = if @chosen is some(index) {
    neighbors.next(bricks, index, arrow)
  } else {
    last = bricks.get(@pointed_at else -1)?.motion.position
    neighbors.nearest(bricks, last else Vector(0.0, -64.0))
  }

  if found is not none { @pointed_at = found }
}

fn take_or_leave() {
  @holder = none
  if game.in_hand is none { game.grab(@chosen else return) } else { game.let_go() }
}
