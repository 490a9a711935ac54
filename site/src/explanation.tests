import ./deduction { Argument, deduce }
import ./evidence { Evidence }
import ./samples { area, charts, report, square }

const bank = charts(["A1 B1 C1 A2 B2 C2 E5 F5 E6 F6"; 6])
const start = Board.of(bank)

// Explains an argument about the chart for 1 am.
fn told(board: Board, take reports: List<Report>, argument: Argument) -> List<Text> {
  found = deduce(board, Evidence { fog: bank, reports }, 2, argument) else panic("it shows nothing")
  reasons(found, board) + [conclusion(found)]
}

test "one buoy" {
  two = report(2, "C1", 2)
  expect told(start, [two], :fill(:report(two))) == [
    "At 1 am the buoy at C1–D2 counted two boats, and there's only just enough fog left beside it.",
    "So there are boats on C1 and C2 at 1 am.",
  ]
}

test "two buoys, one of which reaches past the other" {
  (west, middle) = (report(2, "A1", 3), report(2, "B1", 1))
  expect told(start, [west, middle], :clear(:report(middle), [:report(west)])) == [
    "At 1 am the buoy at A1–B2 counted three boats, so there must be three boats among A1, B1, A2 and B2.",
    "All of those squares but A1 and A2 are beside the buoy at B1–C2, which has only one boat left to find.",
    "So cross out C1 and C2 at 1 am.",
  ]
}

test "a boat and a buoy" {
  var board = start
  board.certain[3] = area("F6")
  south = report(2, "E5", 1)
  expect told(board, [south], :clear(:report(south), [:boat(3, square("F6"))])) == [
    "The boat on F6 at 2 am was on F5, E6 or F6 an hour earlier.",
    "Those squares are all beside the buoy at E5–F6, which has only one boat left to find.",
    "So cross out E5 at 1 am.",
  ]
}

test "all three boats, with a report from the hour before" {
  var board = start
  board.certain[2] = area("A1")
  (east, south) = (report(2, "C1", 1), report(1, "E5", 1))
  expect told(board, [east, south], :clear(:whole_chart, [:report(east), :report(south)])) == [
    "At 1 am the buoy at C1–D2 counted one boat, so there must be one boat on C1 or C2.",
    "At midnight the buoy at E5–F6 counted one boat, so an hour later there must be at least one boat on E5, F5, E6 or F6.",
    "With the one boat that you've marked, that accounts for all three.",
    "So cross out B1, A2 and B2 at 1 am.",
  ]
}

test "two clues that share a square" {
  (west, east) = (report(2, "A1", 2), report(2, "B2", 2))
  expect told(start, [west, east], :clear(:whole_chart, [:report(west), :report(east)]))[2..] == [
    "That accounts for all three, even if a boat on B2 was counted twice.",
    "So cross out C1, E5, F5, E6 and F6 at 1 am.",
  ]
}

test "three clues, of which the first and the last share a square" {
  (west, south, east) = (report(2, "A1", 1), report(2, "E5", 1), report(2, "B2", 2))
  argument = Argument.clear(:whole_chart, [:report(west), :report(south), :report(east)])
  expect told(start, [west, south, east], argument)[3..] == [
    "That accounts for all three, even if a boat on B2 was counted twice.",
    "So cross out C1 at 1 am.",
  ]
}

test "each sentence that lowers a buoy's count says how many are marked" {
  var board = start
  board.certain[2] = area("C1")
  (east, middle, west) = (report(2, "C1", 2), report(2, "B1", 3), report(2, "A1", 3))
  (earlier, pair, south) = (report(1, "C1", 2), report(2, "B1", 2), report(2, "E5", 1))
  expect told(board, [east], :fill(:report(east)))[0]
    == "At 1 am the buoy at C1–D2 counted two boats, and one is marked already, which leaves only just enough fog for the other."
  expect told(board, [middle], :clear(:whole_chart, [:report(middle)]))[0]
    == "At 1 am the buoy at B1–C2 counted three boats, and one is marked already, so the other two must be among B1, B2 and C2."
  expect told(board, [earlier, south], :clear(:whole_chart, [:report(earlier), :report(south)]))[0]
    == "At midnight the buoy at C1–D2 counted two boats, and one is marked already within reach an hour later, so there must then be at least one more on B1, B2 or C2."
  expect told(board, [west, pair], :clear(:report(pair), [:report(west)]))[1]
    == "All of those squares but A1 and A2 are beside the buoy at B1–C2, which has only one boat left to find, since it counted two and one is marked already."
}
