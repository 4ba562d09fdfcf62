// Turns what the pointer does over the door into moves of the hand.
import ./game
import ./physics/vector { Vector }
import ./scene/drawing
import ./scene/perspective

// Moving the pointer this far rocks a brick from the middle to one side.
const rock_pixels = 16.0

var pointed_at: Int? = none

// This is the pointer that has hold of a brick. A second finger is ignored.
var holder: Int? = none

// The index of the brick that's held, or else of the one that's pointed at.
pub live chosen: Int? = game.holding?.brick else within_reach(@pointed_at)

fn within_reach(index: Int?) -> Int? {
  if (try game.wall.bricks.get(try index)).place == :stack { none } else { index }
}

fn brick_under(event: PointerEvent) -> Int? {
  scaled = Vector(event.x, event.y) * (drawing.width / event.width)
  perspective.brick_at(game.wall.bricks, scaled + Vector(drawing.left, drawing.top))
}

pub fn press(event: PointerEvent) {
  if event.button != 0 or game.holding is not none { return }
  @pointed_at = brick_under(event)
  @holder = event.id
  game.grab(@pointed_at else return)
}

pub fn move(event: PointerEvent) {
  if game.holding is none {
    @pointed_at = brick_under(event)
  } else if @holder == event.id {
    game.rock(event.dx / rock_pixels)
  }
}

pub fn release(event: PointerEvent) {
  if @holder != event.id { return }
  @holder = none
  game.let_go()
}

// A finger leaves whenever it's lifted, and the brick that it tapped stays chosen.
pub fn leave(event: PointerEvent) {
  if not event.touch { @pointed_at = none }
}
