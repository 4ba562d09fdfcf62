import random
import ../rules/laying { lay_wall }
import ./drawing

// The door's bricks, once they've been taken out in this order.
fn taken_out(in_order: [Brick]) -> List<Brick> {
  List
    .filled_by(in_order.size, slot => Brick { ..in_order[slot], place: :stack, slot })
    .sorted_by(it => it.index())
}

fn expect_all_in_picture(bricks: [Brick]) {
  stacked = arrange(bricks)
  expect stacked.map(it => it.index).sorted() == bricks.map(it => it.index())
  for it in stacked {
    bounds = bricks[it.index].identity.solid.outline.placed(it.position).bounds()
    expect drawing.top <= bounds.top and bounds.bottom <= drawing.top + drawing.height
    expect drawing.left <= bounds.left and bounds.right <= drawing.left + drawing.width
  }
}

test "the stacks stay in the picture when a door is taken down from the top" {
  expect_all_in_picture(taken_out(lay_wall(each(64, 91)).bricks.reversed()))
}

type Order = shuffled | shortest_first | longest_first
type Percent = Int where 0 <= it <= 100

// A collapse can carry any share of the bricks to one side.
test "they stay in it whatever the order, and whichever side the bricks come from" (
  seed: u64,
  order: Order,
  on_left: Percent,
) {
  set_time_limit(2m)
  var rng = random.new(seed)
  var bricks = copy lay_wall(rng.below(9999) + 1).bricks
  for edit it in bricks {
    it.motion.position.x = if rng.below(100) < on_left { -9.0 } else { 9.0 }
  }

  match order {
    :shuffled => rng.shuffle(edit bricks)
    :shortest_first => bricks.sort_by(it => it.identity.solid.mass)
    :longest_first => bricks.sort_by(it => -it.identity.solid.mass)
  }

  expect_all_in_picture(taken_out(bricks))
}
