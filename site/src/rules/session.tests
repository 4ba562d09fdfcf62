import ./samples { column, save_of, wall_of }
import ./saving { as_left }

type BrickIndex = Int where 0 <= it <= 2

type Move =
  | touch(BrickIndex)
  | grab(BrickIndex)
  | rock(Bool)
  | let_go
  | rewind
  | replay
  | scrub(u8)
  | wait(u8)

type Moves = List<Move> where it.size <= 24

fn Session.wait(edit self, ticks: Int) {
  for _ in 0..ticks {
    if @is_moving() { @tick() }
    @feel_again()
  }
}

fn Session.play(edit self, move: Move) {
  match move {
    :touch(index) => @touch(index)
    :grab(index) => @grab(index)
    :rock(is_left) => @rock(if is_left { -2.0 } else { 2.0 })
    :let_go => @let_go()
    :rewind => @rewind()
    :replay => @replay_or_pause()
    :scrub(frame) => @scrub(frame)
    :wait(ticks) => @wait(ticks)
  }
}

test "whatever came before, Rewind undoes the latest pull within three seconds" (
  moves: Moves,
  ticks: u8,
) {
  var session = Session(column(4))
  for move in moves { session.play(move) }
  while session.playback is :rewinding(_) { session.tick() }

  // None of the moves pulls the top brick.
  before = session.past.shown()
  session.grab(3)
  session.wait(Int(ticks) + 1)
  expect session.past.shown() != before
  session.rewind()
  session.wait(180)
  expect session.past.shown() == before and not session.is_moving()
}

test "a replay shows every frame in order, at the speed at which it happened" {
  var session = Session(column(2))
  session.grab(0)
  session.wait(60)
  session.scrub(0)
  session.replay_or_pause()
  for frame in 1..=30 {
    session.wait(2)
    expect session.past.cursor == frame
  }

  expect session.playback == :stopped and not session.past.is_in_past()
}

// This is the case that undoing.stet leaves out.
test "Rewind passes over a click that ended before any time had passed" {
  var session = Session(column(3))
  laid = session.past.shown()
  session.grab(2)
  session.wait(255)
  pulled = session.past.shown()
  session.grab(1)
  session.let_go()
  session.wait(60)
  expect session.past.shown() == pulled and pulled != laid
  session.rewind()
  session.wait(180)
  expect session.past.shown() == laid
}

// The lowest brick is pinned only while the top one is on the column, and that's toppling off.
fn toppling_column() -> Wall {
  var wall = wall_of([(0.0, 0), (0.0, 1), (0.0, 2), (10.5, 3)])
  wall.settle(10)
  expect wall.is_pinned(0)
  wall
}

test "a hand on a pinned brick leaves a fall alone, and begins to pull when the load eases" {
  var session = Session(toppling_column()), untouched = Session(toppling_column())
  session.grab(0)
  while untouched.past.shown().is_pinned(0) {
    expect session.past == untouched.past and session.holding is none
    session.wait(1)
    untouched.wait(1)
  }

  session.wait(600)
  expect session.past.shown().bricks[0].place == :stack
  session.rewind()
  session.wait(180)
  expect session.past.shown() == untouched.past.shown()
}

test "a load that eases in a replay starts no pull until the replay is over" {
  var session = Session(toppling_column())
  session.wait(600)
  fallen = session.past.shown()
  session.scrub(0)
  session.replay_or_pause()
  session.grab(0)
  while session.holding is none { session.wait(1) }
  expect session.past.shown() == fallen
}

// The walls that Rewind stops at, from here to the start.
fn Session.rewind_stops(take self) -> List<Frozen<Wall>> {
  var session = self, stops = List<Frozen<Wall>>()
  while session.can_rewind() {
    session.rewind()
    session.wait(300)
    stops.push(session.past.shown())
  }

  stops
}

test "whatever came before, a session resumes where it was left, and rewinds the same way" (
  moves: Moves,
) {
  var session = Session(column(4))
  for move in moves { session.play(move) }
  var resumed = Session.resume(as_left(session))
  expect save_of(resumed) == as_left(session)
  resumed.wait(10)
  while session.playback is :rewinding(_) { session.tick() }
  expect resumed.past.shown() == session.past.shown()
  expect resumed.rewind_stops() == session.rewind_stops()
}

test "what's kept is the moment before a pull, until the wall is at rest again" {
  var session = Session(column(3))
  laid = save_of(session)
  session.grab(1)
  while session.is_moving() {
    expect saving.to_keep(session) == (if session.holding is none { none } else { some(laid) })
    session.wait(1)
  }

  expect save_of(session).frames.map(it => it.wall) == [laid.shown(), session.past.shown()]
}

test "a fall that was left in mid-air ends as it would have" {
  var session = Session(toppling_column())
  session.wait(15)
  var resumed = Session.resume(as_left(session))
  resumed.replay_or_pause()
  resumed.wait(600)
  session.wait(600)
  expect resumed.past.shown() == session.past.shown() and resumed.past.shown().fallen_count() == 1
}

test "resuming gives nothing new to keep, even one tick before the wall would have rested" {
  var session = Session(column(4))
  session.grab(1)
  session.wait(1)
  session.let_go()
  while session.is_moving() {
    expect save_of(Session.resume(as_left(session))) == as_left(session)
    session.wait(1)
  }
}

test "a replay is saved a step at a time, and a fall that goes on after it adds no save" {
  var session = Session(toppling_column())
  session.wait(15)
  session.scrub(0)
  rewound = save_of(session)
  expect rewound.cursor == 0 and rewound.frames == [session.past.frames[0], session.past.present()]
  session.replay_or_pause()
  while session.playback == :replaying {
    expect save_of(session) == rewound
    session.wait(1)
  }

  expect session.is_moving() and saving.to_keep(session) is none
}
