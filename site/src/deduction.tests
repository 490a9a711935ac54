import ./board { blank_charts }
import ./samples { area, charts, names, report, square }

const bank = "A1 B1 C1 A2 B2 C2 E5 F5 E6 F6"
const start = Board.of(charts([bank; 6]))

fn shown(board: Board, reports: [Report], hour: Hour, argument: Argument) -> Text? {
  evidence = Evidence { fog: charts([bank; 6]), reports: reports.list() }
  deduce(board, evidence, hour, argument).map(found => names(found.squares))
}

test "a buoy that heard nothing clears its squares, but only at its own hour" {
  silence = report(2, "A1", 0)
  expect shown(start, [silence], 2, :clear(:report(silence), [])) == "A1 B1 A2 B2"
  expect shown(start, [silence], 3, :clear(:report(silence), [])) is none
}

test "a report that the clerk wasn't given shows nothing" {
  expect shown(start, [], 2, :clear(:report(report(2, "A1", 0)), [])) is none
}

test "a buoy with just enough fog beside it fills that fog" {
  two = report(2, "C1", 2)
  expect shown(start, [two], 2, :fill(:report(two))) == "C1 C2"
  expect shown(start, [report(2, "C1", 1)], 2, :fill(:report(report(2, "C1", 1)))) is none
}

test "a boat with one way to go takes it" {
  var board = Board { possible: start.possible, certain: blank_charts }
  board.certain[0] = area("F6")
  expect shown(board, [], 1, :fill(:boat(0, square("F6")))) is none
  board.possible[1] = board.possible[1].minus(area("F5 F6"))
  expect shown(board, [], 1, :fill(:boat(0, square("F6")))) == "E6"
}

test "a boat that two buoys must share clears the rest of the wider one" {
  (wide, narrow) = (report(2, "B1", 1), report(2, "C1", 1))
  expect shown(start, [wide, narrow], 2, :clear(:report(wide), [:report(narrow)])) == "B1 B2"
}

test "clues that account for all three boats clear the chart, unless they may be the same boats" {
  (west, middle, south) = (report(2, "A1", 2), report(2, "B1", 1), report(2, "E5", 1))
  reports = [west, middle, south]
  expect shown(start, reports, 2, :clear(:whole_chart, [:report(west), :report(south)])) == "C1 C2"
  expect shown(start, reports, 2, :clear(:whole_chart, [:report(west), :report(middle)])) is none
}

test "a deduction is carried to the other hours" {
  found = Deduction { hour: 2, argument: :clear(:whole_chart, []), squares: area("E5 F5 E6 F6") }
  expect found.applied_to(start).possible.all(it => it == area("A1 B1 C1 A2 B2 C2"))
}
