import ./kiln { Place }
import ./laying { lay_wall }
import ./samples { pull_out, settled, wall_of }

test "the arrows go along a course or to the next one, and skip a hole" {
  var wall = settled([(-31.0, 0), (-10.0, 0), (11.0, 0), (-24.0, 1), (-31.0, 2)])
  expect next(wall.bricks, 0, :right) == 1
  expect next(wall.bricks, 0, :up) == 3
  expect next(wall.bricks, 0, :left) is none
  _ = pull_out(edit wall, 1)
  expect next(wall.bricks, 0, :right) == 2
  expect nearest([], Vector {}) is none
}

test "in a new door, Right counts up through the numbers and Left counts down" {
  bricks = lay_wall(each(1..=6)).bricks
  for i in 1..bricks.size {
    expect next(bricks, i - 1, :right) == i and next(bricks, i, :left) == i - 1
  }
}

// The numbers of the bricks that no run of arrows leads to from this one.
fn out_of_reach(bricks: [Brick], start: Int) -> List<Int> {
  var reached = Set.of([start])
  var waiting: List<Int> = [start]
  while waiting.pop() is some(from) {
    for arrow in Arrow.all {
      found = next(bricks, from, arrow) else continue
      expect bricks[found].place != :stack
      if reached.has(found) { continue }
      reached.add(found)
      waiting.push(found)
    }
  }

  bricks
    .filter(it => it.place != :stack and not reached.has(it.index()))
    .map(it => it.identity.number)
}

test "the arrows reach every brick of a heap" {
  var wall = lay_wall(20)
  for index in 0..5 {
    _ = pull_out(edit wall, index)
    wall.settle(600)
  }

  expect wall.count_in(:pit) > 10 and out_of_reach(wall.bricks, 50) == []
}

// These are close together, so that some are level with others, or right behind them.
type Offset = Int where -20 <= it <= 20
data Spot { x: Offset, y: Offset, place: Place }
type Spots = List<Spot> where it.size <= 16

test "however the bricks lie, the arrows lead from any one to every other" (spots: Spots) {
  var bricks = copy wall_of(spots.map(_ => (0.0, 0))).bricks
  for i, spot in spots {
    bricks[i].motion.position = Vector(F64(spot.x), F64(spot.y))
    bricks[i].place = spot.place
  }

  for it in bricks {
    expect it.place == :stack or out_of_reach(bricks, it.index()) == []
  }
}
