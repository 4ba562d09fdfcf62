import ./samples { column }

type BrickIndex = Int where 0 <= it <= 2
type Move = grab(BrickIndex) | rock(Bool) | let_go | rewind | replay | scrub(u8) | wait(u8)
type Moves = List<Move> where it.size <= 24

fn Session.wait(edit self, ticks: Int) {
  for _ in 0..ticks {
    if @is_moving() { @tick() }
  }
}

fn Session.play(edit self, move: Move) {
  match move {
    :grab(index) => @grab(index)
    :rock(is_left) => @rock(if is_left { -2.0 } else { 2.0 })
    :let_go => @let_go()
    :rewind => @rewind()
    :replay => @replay_or_pause()
    :scrub(frame) => @scrub(frame)
    :wait(ticks) => @wait(ticks)
  }
}

test "whatever came before, Rewind undoes the latest pull within three seconds" (
  moves: Moves,
  ticks: u8,
) {
  var session = Session(column(4))
  for move in moves { session.play(move) }
  while session.playback is :rewinding(_) { session.tick() }

  // None of the moves pulls the top brick.
  before = session.past.shown()
  session.grab(3)
  session.wait(Int(ticks) + 1)
  expect session.past.shown() != before
  session.rewind()
  session.wait(180)
  expect session.past.shown() == before and not session.is_moving()
}

test "a replay shows every frame in order, at the speed at which it happened" {
  var session = Session(column(2))
  session.grab(0)
  session.wait(60)
  session.scrub(0)
  session.replay_or_pause()
  for frame in 1..=30 {
    session.wait(2)
    expect session.past.cursor == frame
  }

  expect session.playback == :stopped and not session.past.is_in_past()
}

// This is the case that undoing.stet leaves out.
test "Rewind passes over a click that ended before any time had passed" {
  var session = Session(column(3))
  laid = session.past.shown()
  session.grab(2)
  session.wait(255)
  pulled = session.past.shown()
  session.grab(1)
  session.let_go()
  session.wait(60)
  expect session.past.shown() == pulled and pulled != laid
  session.rewind()
  session.wait(180)
  expect session.past.shown() == laid
}
