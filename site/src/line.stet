// Which squares of a chart a straight line passes through.
import ./grid { Area, Square, area_of, column_of, everywhere, row_of }

// A place on a chart or off it, measured in squares from its north-west corner.
pub data Point { x: F64, y: F64 }

// No hand draws a diagonal exactly through the corners, so this much of each doesn't count. It's
// about two pixels.
const corner_tip = 0.07

pub fn squares_along(from: Point, to: Point) -> Area {
  area_of(everywhere.squares().filter(square => passes_through(from, to, square)))
}

// Returns a number that's larger for the squares that a line reaches later.
pub fn how_far_along(from: Point, to: Point, square: Square) -> F64 {
  F64(column_of(square)) * (to.x - from.x) + F64(row_of(square)) * (to.y - from.y)
}

fn passes_through(from: Point, to: Point, square: Square) -> Bool {
  (x, y) = (from.x - F64(column_of(square)) - 0.5, from.y - F64(row_of(square)) - 0.5)
  (east, south) = (to.x - from.x, to.y - from.y)

  // A square without its tips is where four bands overlap: its column, its row and two diagonals.
  // Each narrows the share of the line that could be in it.
  var first = 0.0, last = 1.0
  for (offset, travel, half_width) in [
    (x, east, 0.5),
    (y, south, 0.5),
    (x + y, east + south, 1.0 - corner_tip),
    (x - y, east - south, 1.0 - corner_tip),
  ] {
    if travel != 0.0 {
      (one_edge, other_edge) = ((-half_width - offset) / travel, (half_width - offset) / travel)
      first = max(first, min(one_edge, other_edge))
      last = min(last, max(one_edge, other_edge))
    } else if not -half_width <= offset < half_width {
      return false
    }
  }

  first < last
}
