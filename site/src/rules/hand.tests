import ./samples { column }

test "dragging one way soon stops counting as a wiggle, and going to and fro doesn't" {
  var dragging = Hand(column(1).bricks[0]), shaking = Hand(column(1).bricks[0])
  for tick in 0..90 {
    dragging.rock(0.25)
    shaking.rock(if tick / 8 % 2 == 0 { 0.25 } else { -0.25 })
    dragging.tick()
    shaking.tick()
  }

  expect dragging.wiggle == 0 and shaking.wiggle > 90
}
