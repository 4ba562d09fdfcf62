// Where the bricks that have been pulled are put, on the two pallets beside the door.
import ../physics/vector { Vector }
import ../rules/brick { Brick }

const inner_edge = 83.0
const pallet_width = 63.0
const pallet_top = -4.0
const row_height = 8.5

// Another row on a pallet would be out of the picture.
const most_rows = 18
const foreground = 37.0

pub data Stacked { key index: Int, position: Vector }

data Pile { base: F64 = pallet_top, rows: List<F64> = [] }

// Each brick goes to the nearer pallet, and later ones never move it.
pub fn arrange(bricks: [Brick]) -> List<Stacked> {
  var left = Pile {}, right = Pile {}, stacked = List<Stacked>()
  for it in bricks.filter(it => it.place == :stack).sorted_by(it => it.slot) {
    bounds = it.identity.solid.outline.bounds()
    width = bounds.right - bounds.left
    is_left = it.motion.position.x < 0.0
    (bed, start) = if is_left { left.add(width) } else { right.add(width) }
    x = if is_left { -inner_edge - start - bounds.right } else { inner_edge + start - bounds.left }
    stacked.push(Stacked { index: it.index(), position: Vector(x, bed - bounds.bottom) })
  }

  stacked
}

// Gives the y of the brick's bed, and how far along the row it is. Once a pile is full, another is
// begun on the ground in front of it.
fn Pile.add(edit self, width: F64) -> (F64, F64) {
  (row, start) = find_room(edit @rows, width)
  if row < most_rows { return (@base - F64(row) * row_height, start) }
  self = Pile { base: foreground }
  @add(width)
}

// `rows` has each row's length so far. This takes the lowest place that has something under its
// middle, and gives the row and how far along it that is.
fn find_room(edit rows: List<F64>, width: F64) -> (Int, F64) {
  for row in 0..rows.size {
    start = rows[row]
    if start + width <= pallet_width and (row == 0 or start + 0.65 * width < rows[row - 1]) {
      rows[row] += width + 0.4
      return (row, start)
    }
  }

  rows.push(width + 0.4)
  (rows.size - 1, 0.0)
}

test "a short brick fills a gap in a lower row, and none is left hanging in the air" {
  var rows = List<F64>()
  expect [22.0, 22.0, 22.0, 11.0].map(width => find_room(edit rows, width).0) == [0, 0, 1, 0]
  rows = [42.0, 40.0]
  expect find_room(edit rows, 22.0) == (2, 0.0)
}
