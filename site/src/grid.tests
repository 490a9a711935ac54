import random
import ./samples { area, names, square }

expect name_of(0) == "A1" and name_of(20) == "C4" and name_of(35) == "F6"
expect is_move(square("C3"), square("C3")) and is_move(square("C3"), square("C2"))
expect not is_move(square("C3"), square("D4")) and not is_move(square("C3"), square("E3"))

test "a reach stops at the edge, and doesn't wrap round to the next row" {
  expect names(area("C3").reach()) == "C2 B3 C3 D3 C4"
  expect names(area("F1").reach()) == "E1 F1 F2"
  expect names(area("A6").reach()) == "A5 A6 B6"
}

test "an area lists each of its squares once, in order" (squares: List<Square>) {
  listed = area_of(squares).squares()
  expect listed.size == area_of(squares).size()
  expect every at in 0..square_count { listed.has(at) == squares.has(at) }
  expect listed == listed.sorted()
}

test "squares that touch only at a corner are in different pieces" {
  expect area("A1 B1 B2 C3 F3 A4").pieces().map(names) == ["A1 B1 B2", "C3", "F3", "A4"]
  expect nowhere.pieces().is_empty()
}

// Gives each square the lowest number that can be sailed to from it, a step at a time.
fn lowest_in_reach(squares: [Square]) -> List<Int> {
  var lowest = List.filled_by(square_count, at => at)
  for _ in squares {
    for from in squares {
      for to in squares {
        if is_move(from, to) { lowest[to] = min(lowest[to], lowest[from]) }
      }
    }
  }

  lowest
}

test "two squares are in one piece exactly when a boat can sail between them" (seed: u32) {
  var rng = random.new(seed)
  squares = rng.sample(everywhere.squares(), rng.below(25))
  (pieces, lowest) = (area_of(squares).pieces(), lowest_in_reach(squares))
  expect pieces.size == squares.count(it => lowest[it] == it)
  for from in squares {
    expect pieces.filter(it => it.has(from))
      == [area_of(squares.filter(to => lowest[to] == lowest[from]))]
  }
}
