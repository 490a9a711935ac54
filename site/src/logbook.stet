// What's saved between visits.
import json { Json }
import ./night { Night, all_nights }
import ./sheet { Sheet }

pub data Entry is Json { marks: Sheet = Sheet {}, was_solved: Bool = false, had_hint: Bool = false }

pub table Outcome | description: Str {
  unopened        | "not begun"
  begun           | "begun"
  solved          | "solved with hints"
  solved_alone    | "solved without hints"
}

pub fn Entry.outcome(self) -> Outcome {
  if @was_solved {
    return if @had_hint { :solved } else { :solved_alone }
  }

  if @marks == Sheet {} { :unopened } else { :begun }
}

// The keys are the nights' slugs.
pub data Logbook is Json { entries: Map<Text, Entry> = Map(), last_opened: Text = "" }

pub fn Logbook.entry(self, night: Night) -> Entry { @entries.get(night.slug()) else Entry {} }

// A night stays solved even if it's played again.
pub fn Logbook.save_marks(edit self, night: Night, marks: Sheet, is_solved: Bool) {
  before = @entry(night)
  @entries[night.slug()] = Entry { ..before, marks, was_solved: before.was_solved or is_solved }
}

// A hint only counts against a night that hasn't been solved yet.
pub fn Logbook.note_hint(edit self, night: Night) {
  before = @entry(night)
  if not before.was_solved { @entries[night.slug()] = Entry { ..before, had_hint: true } }
}

// Returns the first unsolved night after this one, going round to the start if need be.
pub fn Logbook.next_unsolved(self, after: Night) -> Night? {
  nights = all_nights()
  at = nights.find(after) else panic("every night is listed")
  (nights[at + 1..] + nights[..at]).first_where(night => not @entry(night).was_solved)
}

test "the next night skips those that are solved, and goes round" {
  var book = Logbook {}
  (first, second, last) = (all_nights()[0], all_nights()[1], all_nights()[89])
  expect book.next_unsolved(first) == second
  book.save_marks(first, Sheet {}, true)
  expect book.next_unsolved(last) == second
  for night in all_nights() { book.save_marks(night, Sheet {}, true) }
  expect book.next_unsolved(first) is none
}

test "playing a night again doesn't spoil its record" (night: Night) {
  var book = Logbook {}
  book.save_marks(night, Sheet {}, true)
  book.save_marks(night, Sheet {}, false)
  book.note_hint(night)
  expect book.entry(night).outcome() == :solved_alone
}
