import ./evidence { Report }
import ./samples { charts, names, report }

// The fog is down to three squares at every hour but the last.
fn ending_in(fog: Str, take reports: List<Report>) -> Working {
  moored = "A1 F1 C5"
  work_out(Evidence { fog: charts([moored, moored, moored, moored, moored, fog]), reports })
}

test "one buoy settles a boat that had two ways to go" {
  working = ending_in("A1 B1 F1 C5", [report(5, "B1", 0)])
  expect names(working.board.possible[5]) == "A1 F1 C5" and working.hardest == :counting
}

test "it stops, and doesn't guess, when the evidence leaves a choice" {
  working = ending_in("A1 B1 F1 C5", [])
  expect names(working.board.possible[5]) == "A1 B1 F1 C5" and not working.board.is_settled()
}

test "it compares two clues when no single one says anything" {
  bank = charts(["A1 B1 C1 A2 B2 C2 E5 F5 E6 F6"; 6])
  evidence = Evidence { fog: bank, reports: [report(2, "B1", 1), report(2, "C1", 1)] }
  working = work_out(evidence)
  expect names(working.board.possible[2]) == "A1 C1 A2 C2 E5 F5 E6 F6"
  expect working.hardest == :comparing
}

test "it accounts for all three boats when no two clues are enough" {
  bank = charts(["A1 B1 C1 A2 B2 C2 E5 F5 E6 F6"; 6])
  working = work_out(Evidence { fog: bank, reports: [report(2, "A1", 2), report(2, "E5", 1)] })
  expect names(working.board.possible[2]) == "A1 B1 A2 B2 E5 F5 E6 F6"
  expect working.hardest == :accounting
}

expect groups_of([:whole_chart, :boat(0, 0), :boat(0, 1), :boat(0, 2)]).map(it => it.size)
  == [2, 2, 2, 2, 2, 2, 3, 3, 3, 3]
