import ./laying { lay_wall }
import ./samples { column, wiggle_at }

// Wiggles a brick out, and waits for four seconds.
fn pull_and_watch(edit history: History, index: Int) {
  history.make_checkpoint()
  var hand = Hand(history.shown().bricks[index])
  for tick in 0..1800 {
    if history.shown().bricks[index].place == :stack { break }
    hand.rock(wiggle_at(tick))
    history.tick(hand)
    hand.tick()
  }

  for _ in 0..240 { history.tick(none) }
}

test "a rewound collapse is undone to the last bit, and happens the same way again" {
  var history = History(lay_wall(1))
  for index in [17, 19, 20] { pull_and_watch(edit history, index) }
  standing = history.shown()
  pull_and_watch(edit history, 18)
  fallen = history.shown()
  expect fallen.count_in(:pit) > standing.count_in(:pit) + 10

  history.seek(history.checkpoint_before(history.cursor))
  expect history.shown() == standing
  pull_and_watch(edit history, 18)
  expect history.shown() == fallen
}

test "a long history stays small, and still goes back through every pull" {
  var history = History(column(8))
  var before = List<Frozen<Wall>>()
  for index in reverse 0..8 {
    before.push(history.shown())
    pull_and_watch(edit history, index)
  }

  expect history.frames.size == 600 + 8
  for wall in before.reversed() {
    history.seek(history.checkpoint_before(history.cursor))
    expect history.shown() == wall
  }
}

test "time stands still in the past, until a new pull replaces what came after" {
  var history = History(column(2))
  pull_and_watch(edit history, 0)
  history.seek(5)
  paused = copy history
  history.tick(none)
  expect history == paused
  history.make_checkpoint()
  expect history.frames.size == 6 and history.shown() == paused.shown()
}
