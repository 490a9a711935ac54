import ./night { Night }
import ./samples { area, charts, report, some_right_marks, square }
import ./setter { puzzle_for }
import ./sheet { Sheet }

const bank = charts(["A1 B1 C1 D1 A2 B2"; 6])

// Returns the warning that the page gives, on charts that mustn't show any other trouble.
fn sole_warning(sheet: Sheet, evidence: Evidence) -> Trouble? {
  survey = Survey.of(evidence.fog, sheet)
  told = trouble_to_tell(survey, evidence)
  expect troubles(survey.board, evidence) == if told is some(it) { [it] } else { [] }
  told
}

fn after_marks(crosses: Str, boats: Str, take reports: List<Report>) -> Trouble? {
  var sheet = Sheet {}
  sheet.write(2, area(crosses), :cross)
  sheet.write(2, area(boats), :boat)
  sole_warning(sheet, Evidence { fog: bank, reports })
}

test "a chart needs room for three boats, and no more than three marked" {
  expect after_marks("A1 B1 C1", "", []) is none
  expect after_marks("A1 B1 C1 A2", "", []) == :too_few_squares(2, 2)
  expect after_marks("", "A1 B1 C1 D1", []) == :too_many_boats(2)
}

test "a buoy needs room for its boats, and no more of them than it reported" {
  one = report(2, "C1", 1)
  expect after_marks("C1", "D1", [one]) is none
  expect after_marks("C1 D1", "", [one]) == :starved_buoy(one)
  expect after_marks("", "C1 D1", [one]) == :crowded_buoy(one)
}

test "a buoy can't have more of a chart's last three squares than it reported" {
  one = report(2, "C1", 1)
  expect after_marks("A1 A2", "", [one]) is none
  expect after_marks("A1 A2 B2", "", [one]) == :hemmed_buoy(one)
  expect after_marks("A1 A2 D1", "", [one]) is none
}

test "a boat with no way out is stranded" {
  var sheet = Sheet {}
  sheet.write(0, area("D1"), :boat)
  sheet.write(1, area("C1 D1"), :cross)
  expect sole_warning(sheet, Evidence { fog: bank, reports: [] }) == :stranded(0, square("D1"))
}

test "two boats can't both go through one square" {
  later = "B1 F5 F6"
  fog = charts(["A1 C1 F6", later, later, later, later, later])
  expect sole_warning(Sheet {}, Evidence { fog, reports: [] }) == :no_passage(0)
}

test "right marks are never called trouble" (night: Night, seed: u32) {
  puzzle = puzzle_for(night)
  expect sole_warning(some_right_marks(puzzle, seed), puzzle.evidence) is none
}

test "a finished but wrong answer always shows some trouble" (night: Night) {
  puzzle = puzzle_for(night)
  for rival in puzzle.rivals {
    expect not Survey.of(puzzle.evidence.fog, Sheet.of(rival)).is_solved(puzzle.answer)
    expect sole_warning(Sheet.of(rival), puzzle.evidence) is not none
  }
}

test "so does a wrong answer that's finished with crosses alone" (night: Night) {
  puzzle = puzzle_for(night)
  for rival in puzzle.rivals {
    var sheet = Sheet {}
    for hour, fog in puzzle.evidence.fog {
      sheet.write(hour, fog.minus(rival.boats_at(hour)), :cross)
    }

    expect not Survey.of(puzzle.evidence.fog, sheet).is_solved(puzzle.answer)
    expect sole_warning(sheet, puzzle.evidence) is not none
  }
}

test "of the charts that are short, the one that its own marks leave emptiest is told" {
  fog = charts(["A1 C3 F6"; 6])
  evidence = Evidence { fog, reports: [] }
  var sheet = Sheet {}
  sheet.write(4, area("C3"), :cross)
  expect trouble_to_tell(Survey.of(fog, sheet), evidence) == :too_few_squares(4, 2)

  // This is a tie, and the warning counts what's left after carrying.
  sheet.write(2, area("F6"), :cross)
  expect trouble_to_tell(Survey.of(fog, sheet), evidence) == :too_few_squares(2, 1)
}

test "three boats leave their chart three squares, as crosses would" {
  fog = charts([
    "A1 C1 E1 F6", "A1 C1 E1 F6", "A1 C1 E1 F6", "A1 C1 E1 C4 F6", "A1 C1 E1 F6", "A1 C1 E1 F6",
  ])
  var sheet = Sheet {}
  sheet.write(3, area("A1 C1 C4"), :boat)
  expect trouble_to_tell(Survey.of(fog, sheet), Evidence { fog, reports: [] })
    == :too_few_squares(3, 2)
}
