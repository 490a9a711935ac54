import ./explanation
import ./night { Night, all_nights }
import ./samples { area, some_right_marks, square }
import ./setter { puzzle_for }

// Follows hints until the fog lifts. Each has to be a step that can be put into words.
fn follow_hints(puzzle: Puzzle, take sheet: Sheet) {
  while not Survey.of(puzzle.evidence.fog, sheet).is_solved(puzzle.answer) {
    some(:step(found)) = hint_for(puzzle, sheet) else panic("the player would be stuck")
    board = Survey.of(puzzle.evidence.fog, sheet).board
    expect found.squares.is_inside(board.open(found.hour))
    expect not explanation.reasons(found, board).is_empty()
    sheet.write(found.hour, found.squares, if found.argument is :fill(_) { :boat } else { :cross })
  }
}

test "hints alone solve every night" {
  set_time_limit(120s)
  for night in all_nights() {
    puzzle = puzzle_for(night)
    expect not Survey.of(puzzle.evidence.fog, Sheet {}).is_solved(puzzle.answer)
    follow_hints(puzzle, Sheet {})
  }
}

test "hints finish a night from any right marks" (night: Night, seed: u32) {
  set_time_limit(120s)
  puzzle = puzzle_for(night)
  follow_hints(puzzle, some_right_marks(puzzle, seed))
}

test "a wrong cross or a wrong boat is named before anything else" {
  puzzle = puzzle_for(Night { weather: :haze, number: 1 })
  var sheet = Sheet {}
  sheet.write(2, area("E6"), :boat)
  expect hint_for(puzzle, sheet) == :mistake(2, square("E6"))
  sheet.write(0, area("F4 E3"), :cross)
  expect hint_for(puzzle, sheet) == :mistake(0, square("E3"))
}
