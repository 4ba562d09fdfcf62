// Small walls, known holes and a patient hand. They work on the rules, with no page.
import ../physics/polygon { Polygon }
import ./brick { Brick }
import ./hand { Hand }
import ./history { History }
import ./laying { lay_wall }
import ./saving
import ./session { Session }
import ./wall { Wall }

// Builds a wall from bricks of 20 by 10, which weigh 4 kg. Each is given by its left end and
// course.
pub fn wall_of(places: [(F64, Int)]) -> Wall {
  Wall(List.filled_by(places.size, i => {
    (left, course) = places[i]
    bed = -10.0 * F64(course)
    Brick(i + 1, Polygon.rectangle(left, bed - 10.0, left + 20.0, bed))
  }))
}

pub fn settled(places: [(F64, Int)]) -> Wall {
  var wall = wall_of(places)
  wall.settle(600)
  wall
}

pub fn column(height: Int) -> Wall { settled(List.filled_by(height, course => (0.0, course))) }

// Gives the ticks that it took, or none if the brick is still in after half a minute.
pub fn pull_out(edit wall: Wall, index: Int, wiggles: Bool = true) -> Int? {
  var hand = Hand(wall.bricks[index])
  for tick in 0..1800 {
    if wall.bricks[index].place == :stack { return tick }
    if wiggles { hand.rock(wiggle_at(tick)) }

    wall.tick(hand)
    hand.tick()
  }

  none
}

// Pulls a brick until it's this many percent out, lets go, and waits for the wall to settle.
pub fn pull_partway(edit wall: Wall, index: Int, percent: Int, wiggles: Bool = true) {
  var hand = Hand(wall.bricks[index])
  for tick in 0..1800 {
    if wall.bricks[index].drawn >= percent * 10_000 { break }
    if wiggles { hand.rock(wiggle_at(tick)) }
    wall.tick(hand)
    hand.tick()
  }

  wall.settle(600)
}

pub fn wiggle_at(tick: Int) -> F64 {
  if tick / 8 % 2 == 0 { 0.25 } else { -0.25 }
}

// Wiggles out the bricks with these numbers, and lets the wall rest after each.
pub fn pull_and_rest(edit session: Session, numbers: [Int]) {
  for number in numbers {
    session.grab(number - 1)
    for tick in 0..3600 {
      if not session.is_moving() and session.in_hand() is none { break }
      session.rock(wiggle_at(tick))
      session.tick()
    }

    expect session.past.shown().bricks[number - 1].place == :stack and not session.is_moving()
  }
}

pub fn rewind(edit session: Session) {
  session.rewind()
  while session.is_moving() { session.tick() }
}

pub fn save_of(session: Session) -> History { saving.to_keep(session) else panic("it's settling") }

pub fn session_after(door: Int, numbers: [Int]) -> Session {
  var session = Session(lay_wall(door))
  pull_and_rest(edit session, numbers)
  session
}

pub fn down_to(first: Int, last: Int) -> List<Int> {
  List.filled_by(first - last + 1, i => first - i)
}

// Five pots can come out through the small hole, and seven through the large one.
pub const small_hole_in_door_2: List<Int> = [38, 34, 28, 33, 24, 23]
pub const large_hole_in_door_2: List<Int> = small_hole_in_door_2 + [18]

// The small hole's pots, in the panel's order.
pub const first_five: List<Text> = [
  "Porcelain bowl", "Celadon beaker", "Cobalt jug", "Oribe vase", "Tenmoku bottle",
]
