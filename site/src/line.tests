import random
import ./grid { nowhere }
import ./samples { names }

fn along(from: (F64, F64), to: (F64, F64)) -> Text {
  names(squares_along(Point { x: from.0, y: from.1 }, Point { x: to.0, y: to.1 }))
}

test "a line goes by where its ends are, and not by the middles of their squares" {
  expect along((0.5, 0.9), (3.5, 1.9)) == "A1 A2 B2 C2 D2"
  expect along((0.5, 0.1), (3.5, 1.1)) == "A1 B1 C1 D1 D2"
}

test "a diagonal leaves out the squares whose corners it grazes" {
  expect along((0.5, 0.5), (each(2.5, 2.53, 2.47), 2.5)) == "A1 B2 C3"
  expect along((2.5, 0.5), (0.5, 2.5)) == "C1 B2 A3"
}

test "a line along the edge between two rows takes just one of them" {
  expect along((0.5, 2.0), (2.5, 2.0)) == "A3 B3 C3"
}

test "a line can begin and end off the chart, and doesn't wrap round" {
  expect along((4.5, 3.5), (40.0, 3.5)) == "E4 F4"
  expect along((1.5, 9.0), (1.5, -9.0)) == "B1 B2 B3 B4 B5 B6"
  expect along((6.5, 0.5), (6.5, 5.5)) == ""
}

// Returns evenly spaced points on a random line, whose ends may be off the chart.
fn stops(seed: u32, moves: Int) -> List<Point> {
  var rng = random.new(seed)
  [x, y, end_x, end_y] =
    List.filled_by(4, _ => rng.float() * 8.0 - 1.0)[..] else panic("it has four")
  List.filled_by(moves + 1, move => {
    share = F64(move) / F64(moves)
    Point { x: x + (end_x - x) * share, y: y + (end_y - y) * share }
  })
}

test "a line has the same squares, however many moves it's drawn in" (seed: u32, stop_count: u8) {
  points = stops(seed, Int(stop_count) + 1)
  var passed = nowhere
  for at in 1..points.size {
    passed = passed.plus(squares_along(points[at - 1], points[at]))
  }

  expect passed == squares_along(points[0], points[points.size - 1])
}

test "it has each square that a slow pointer gets well into, and none that it misses" (seed: u32) {
  points = stops(seed, 1000)
  passed = squares_along(points[0], points[1000])
  for square in everywhere.squares() {
    (x, y) = (F64(square % 6) + 0.5, F64(square / 6) + 0.5)
    nearest = points.map(it => max((it.x - x).abs(), (it.y - y).abs())).min() else panic("no stops")
    if nearest < 0.46 { expect passed.has(square) }
    if nearest > 0.51 { expect not passed.has(square) }
  }
}
