import random
import ./grid { Square, area_of, everywhere, is_move, square_count }
import ./samples { area, charts, names }

const channel = "A1 B1 C1 D1 E1 F1"

test "a narrow chart narrows those on both sides of it, by a square less each hour" {
  carried = both_ways(charts([channel, channel, "A1", channel, channel, channel]))
  expect carried.map(names) == ["A1 B1 C1", "A1 B1", "A1", "A1 B1", "A1 B1 C1", "A1 B1 C1 D1"]
}

test "each direction only changes the charts on its own side" {
  start = charts([channel, channel, "A1", channel, channel, channel])
  expect forward(start)[1] == area(channel) and names(forward(start)[3]) == "A1 B1"
  expect backward(start)[3] == area(channel) and names(backward(start)[1]) == "A1 B1"
}

test "an empty chart empties the whole night" {
  expect both_ways(charts([channel, channel, channel, channel, "", channel]))
    .all(it => it.is_empty())
}

// Searches square by square for a way to go on to the start or the end of the night.
fn can_go_on(open: Charts, hour: Int, square: Square, direction: Int) -> Bool {
  if not open[hour].has(square) { return false }
  next = hour + direction
  if next < 0 or next == hour_count { return true }
  any to in 0..square_count { is_move(square, to) and can_go_on(open, next, to, direction) }
}

test "a square is kept exactly when some track passes through it" (seed: u32) {
  var rng = random.new(seed), open: Charts = [everywhere; hour_count]
  for hour in 0..hour_count { open[hour] = area_of(rng.sample(everywhere.squares(), 12)) }

  carried = both_ways(open)
  for hour in 0..hour_count {
    for square in 0..square_count {
      is_on_track = can_go_on(open, hour, square, -1) and can_go_on(open, hour, square, 1)
      expect carried[hour].has(square) == is_on_track
    }
  }
}
