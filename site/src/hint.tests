import ./explanation
import ./night { Night, all_nights }
import ./proofreader { Verdict, names_in, proofread }
import ./samples { area, some_right_marks, square }
import ./setter { puzzle_for }

// Follows hints until the fog lifts. Each has to be a step whose every sentence is true.
fn follow_hints(puzzle: Puzzle, take sheet: Sheet) {
  while not Survey.of(puzzle.evidence.fog, sheet).is_solved(puzzle.answer) {
    some(:step(found)) = hint_for(puzzle, sheet) else panic("the player would be stuck")
    survey = Survey.of(puzzle.evidence.fog, sheet)
    expect found.squares.is_inside(survey.board.open(found.hour))
    reasons = explanation.reasons(found, survey.board)
    has_boats = found.argument is :fill(_)
    expect proofread(reasons, explanation.conclusion(found), puzzle, survey)
      == Verdict { hour: found.hour, squares: names_in(found.squares), has_boats }
    sheet.write(found.hour, found.squares, if has_boats { :boat } else { :cross })
  }
}

test "hints alone solve every night" {
  set_time_limit(120s)
  for night in all_nights() {
    puzzle = puzzle_for(night)
    expect not Survey.of(puzzle.evidence.fog, Sheet {}).is_solved(puzzle.answer)
    follow_hints(puzzle, Sheet {})
  }
}

test "hints finish a night from any right marks" (night: Night, seed: u32) {
  set_time_limit(120s)
  puzzle = puzzle_for(night)
  follow_hints(puzzle, some_right_marks(puzzle, seed))
}

test "a wrong cross or a wrong boat is named before anything else" {
  puzzle = puzzle_for(Night { weather: :haze, number: 1 })
  var sheet = Sheet {}
  sheet.write(2, area("E6"), :boat)
  expect hint_for(puzzle, sheet) == :mistake(2, square("E6"))
  sheet.write(0, area("F4 E3"), :cross)
  expect hint_for(puzzle, sheet) == :mistake(0, square("E3"))
}
