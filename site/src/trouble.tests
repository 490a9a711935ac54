import ./night { Night }
import ./samples { area, charts, report, some_right_marks, square }
import ./setter { puzzle_for }
import ./sheet { Sheet }

const bank = charts(["A1 B1 C1 D1 A2 B2"; 6])

fn after_marks(crosses: Str, boats: Str, take reports: List<Report>) -> List<Trouble> {
  var sheet = Sheet {}
  sheet.write(2, area(crosses), :cross)
  sheet.write(2, area(boats), :boat)
  troubles(Survey.of(bank, sheet).board, Evidence { fog: bank, reports })
}

test "a chart needs room for three boats, and no more than three marked" {
  expect after_marks("A1 B1 C1", "", []).is_empty()
  expect after_marks("A1 B1 C1 A2", "", []) == [:too_few_squares(2, 2)]
  expect after_marks("", "A1 B1 C1 D1", []) == [:too_many_boats(2)]
}

test "a buoy needs room for its boats, and no more of them than it reported" {
  one = report(2, "C1", 1)
  expect after_marks("C1", "D1", [one]).is_empty()
  expect after_marks("C1 D1", "", [one]) == [:starved_buoy(one)]
  expect after_marks("", "C1 D1", [one]) == [:crowded_buoy(one)]
}

test "a buoy can't have more of a chart's last three squares than it reported" {
  one = report(2, "C1", 1)
  expect after_marks("A1 A2", "", [one]).is_empty()
  expect after_marks("A1 A2 B2", "", [one]) == [:hemmed_buoy(one)]
  expect after_marks("A1 A2 D1", "", [one]).is_empty()
}

test "a boat with no way out is stranded" {
  var sheet = Sheet {}
  sheet.write(0, area("D1"), :boat)
  sheet.write(1, area("C1 D1"), :cross)
  found = troubles(Survey.of(bank, sheet).board, Evidence { fog: bank, reports: [] })
  expect found == [:stranded(0, square("D1"))]
}

test "two boats can't both go through one square" {
  later = "B1 F5 F6"
  fog = charts(["A1 C1 F6", later, later, later, later, later])
  expect troubles(Board.of(fog), Evidence { fog, reports: [] }) == [:no_passage(0)]
}

test "right marks are never called trouble" (night: Night, seed: u32) {
  puzzle = puzzle_for(night)
  board = Survey.of(puzzle.evidence.fog, some_right_marks(puzzle, seed)).board
  expect troubles(board, puzzle.evidence).is_empty()
}

test "a finished but wrong answer always shows some trouble" (night: Night) {
  puzzle = puzzle_for(night)
  for rival in puzzle.rivals {
    survey = Survey.of(puzzle.evidence.fog, Sheet.of(rival))
    expect not survey.is_solved(puzzle.answer) and troubles(survey.board, puzzle.evidence).size == 1
  }
}

test "so does a wrong answer that's finished with crosses alone" (night: Night) {
  puzzle = puzzle_for(night)
  for rival in puzzle.rivals {
    var sheet = Sheet {}
    for hour, fog in puzzle.evidence.fog {
      sheet.write(hour, fog.minus(rival.boats_at(hour)), :cross)
    }

    survey = Survey.of(puzzle.evidence.fog, sheet)
    expect not survey.is_solved(puzzle.answer)
    expect troubles(survey.board, puzzle.evidence).size == 1
  }
}

test "of the charts that are short, the one that its own marks leave emptiest is told" {
  fog = charts(["A1 C3 F6"; 6])
  evidence = Evidence { fog, reports: [] }
  var sheet = Sheet {}
  sheet.write(4, area("C3"), :cross)
  expect trouble_to_tell(Survey.of(fog, sheet), evidence) == :too_few_squares(4, 2)

  // This is a tie, and the warning counts what's left after carrying.
  sheet.write(2, area("F6"), :cross)
  expect trouble_to_tell(Survey.of(fog, sheet), evidence) == :too_few_squares(2, 1)
}

test "three boats leave their chart three squares, as crosses would" {
  fog = charts([
    "A1 C1 E1 F6", "A1 C1 E1 F6", "A1 C1 E1 F6", "A1 C1 E1 C4 F6", "A1 C1 E1 F6", "A1 C1 E1 F6",
  ])
  var sheet = Sheet {}
  sheet.write(3, area("A1 C1 C4"), :boat)
  expect trouble_to_tell(Survey.of(fog, sheet), Evidence { fog, reports: [] })
    == :too_few_squares(3, 2)
}
