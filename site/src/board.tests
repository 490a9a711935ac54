import ./samples { area, charts, names }

test "a remainder leaves out the boats that are found and the squares that are ruled out" {
  board = Board { possible: charts(["A1 B1 C1 D1"; 6]), certain: charts(["A1 D1"; 6]) }
  rest = board.remainder(2, Tally { squares: area("A1 B1 A2 B2"), boats: 2 })
  expect names(rest.squares) == "B1" and rest.boats == 1
}

expect Board.of(charts(["A1 B1 C1"; 6])).is_settled()
expect not Board.of(charts(["A1 B1 C1 D1"; 6])).is_settled()
