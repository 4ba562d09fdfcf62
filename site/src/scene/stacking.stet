// Where the bricks that have been pulled are put, on the two pallets beside the door.
import ../physics/vector { Vector }
import ../rules/brick { Brick }

const inner_edge = 83.0
const pallet_width = 63.0
const pallet_top = -4.0
const row_height = 8.5

pub data Stacked { key index: Int, position: Vector }

// Each brick goes to the nearer pallet, and later ones never move it.
pub fn arrange(bricks: [Brick]) -> List<Stacked> {
  var left_rows = List<F64>(), right_rows = List<F64>(), stacked = List<Stacked>()
  for it in bricks.filter(it => it.place == :stack).sorted_by(it => it.slot) {
    bounds = it.identity.solid.outline.bounds()
    width = bounds.right - bounds.left
    is_left = it.motion.position.x < 0.0
    (row, start) = if is_left {
      find_room(edit left_rows, width)
    } else {
      find_room(edit right_rows, width)
    }

    x = if is_left { -inner_edge - start - bounds.right } else { inner_edge + start - bounds.left }
    y = pallet_top - F64(row) * row_height - bounds.bottom
    stacked.push(Stacked { index: it.index(), position: Vector(x, y) })
  }

  stacked
}

// `rows` has each row's length so far. This takes the lowest place that has something under its
// middle, and gives the row and how far along it that is.
fn find_room(edit rows: List<F64>, width: F64) -> (Int, F64) {
  for row in 0..rows.size {
    start = rows[row]
    if start + width <= pallet_width and (row == 0 or start + 0.65 * width < rows[row - 1]) {
      rows[row] += width + 0.4
      return (row, start)
    }
  }

  rows.push(width + 0.4)
  (rows.size - 1, 0.0)
}

test "a short brick fills a gap in a lower row, and none is left hanging in the air" {
  var rows = List<F64>()
  expect [22.0, 22.0, 22.0, 11.0].map(width => find_room(edit rows, width).0) == [0, 0, 1, 0]
  rows = [42.0, 40.0]
  expect find_room(edit rows, 22.0) == (2, 0.0)
}
