import ./setter { puzzle_for }

fn solve(edit book: Logbook, night: Night) {
  puzzle = puzzle_for(night)
  book.save_marks(night, puzzle, Sheet {}, Sheet.of(puzzle.answer))
}

test "the next night skips those that are solved, and goes round" {
  set_time_limit(120s)
  var book = Logbook {}
  (first, second, last) = (all_nights()[0], all_nights()[1], all_nights()[89])
  expect book.next_unsolved(first) == second
  expect book.next_unsolved(all_nights()[29]) == Night { weather: :mist, number: 1 }
  solve(edit book, first)
  expect book.next_unsolved(last) == second
  for night in all_nights() { solve(edit book, night) }
  expect book.next_unsolved(first) is none
}

test "playing a night again doesn't spoil its record" (night: Night) {
  set_time_limit(120s)
  var book = Logbook {}
  solve(edit book, night)
  book.save_marks(night, puzzle_for(night), book.entry(night).marks, Sheet {})
  book.note_hint(night)
  expect book.entry(night).outcome() == :solved_alone
}
