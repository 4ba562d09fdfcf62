import ../rules/laying { lay_wall }
import ./drawing

// The door's bricks, once they've been taken out in this order.
fn taken_out(in_order: [Brick]) -> List<Brick> {
  List
    .filled_by(in_order.size, slot => Brick { ..in_order[slot], place: :stack, slot })
    .sorted_by(it => it.index())
}

fn expect_all_in_picture(bricks: [Brick]) {
  stacked = arrange(bricks)
  expect stacked.map(it => it.index).sorted() == bricks.map(it => it.index())
  for it in stacked {
    bounds = bricks[it.index].identity.solid.outline.placed(it.position).bounds()
    expect drawing.top <= bounds.top and bounds.bottom <= drawing.top + drawing.height
    expect drawing.left <= bounds.left and bounds.right <= drawing.left + drawing.width
  }
}

test "the stacks stay in the picture when a door is taken down from the top" {
  expect_all_in_picture(taken_out(lay_wall(each(64, 91)).bricks.reversed()))
}
