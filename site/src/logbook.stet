// What's saved between visits.
import format { Flat }
import json { Json }
import ./draft { Draft, steps_with_change }
import ./grid { Square }
import ./night { Night, all_nights, slugs_read_back }
import ./overlay { Step }
import ./puzzle { Puzzle }
import ./saved_pencil { SavedPencil, blank_pencil }
import ./sheet { Sheet, Survey, same_marks }
import ./voyage { Hour }

// The marks are the ink. Flat puts the pencil's names among the entry's own. They aren't written
// last, where a stray brace could cut them off unnoticed.
pub data Entry is Json {
  marks: Sheet = Sheet {},
  pencil: Flat<SavedPencil> = no_pencil,
  was_solved: Bool = false,
  had_hint: Bool = false,
}

const no_pencil = Flat(blank_pencil)

pub fn Entry.draft(self) -> Draft {
  Draft { ink: @marks, pencil: @pencil.value.steps() }.as_saved()
}

pub fn Entry.with_pencil(self, steps: [Step]) -> Entry {
  claim result == Entry { ..self, pencil: result.pencil }
  claim result.draft().steps() == steps

  Entry { ..self, pencil: Flat(SavedPencil.of(steps)) }
}

pub table Outcome | description: Str {
  unopened        | "not begun"
  begun           | "begun"
  solved          | "solved with hints"
  solved_alone    | "solved without hints"
}

pub fn Entry.outcome(self) -> Outcome {
  claim (result is :solved | :solved_alone) == @was_solved
  claim (result == :solved_alone) == (@was_solved and not @had_hint)

  if @was_solved {
    return if @had_hint { :solved } else { :solved_alone }
  }

  if @draft() == Draft {} { :unopened } else { :begun }
}

// The keys are the nights' slugs. Only an older logbook has `last_opened`, which is now kept apart.
// The entries are private, so every change to one has to keep the claim below.
pub type Logbook { entries: Map<Text, Entry> = Map(), pub readonly last_opened: Text = "" }
  // A night that's solved stays solved, and neither gains nor loses its star.
  claim every method {
    every night: Night {
      if old @entry(night).was_solved { @entry(night).outcome() == old @entry(night).outcome() }
    }
  }

pub Logbook is Json

pub fn Logbook.new() -> Logbook {
  claim every night: Night { result.entry(night).outcome() == :unopened }

  Logbook {}
}

pub fn Logbook.of(take entries: Map<Text, Entry>) -> Logbook { Logbook { entries } }

pub fn Logbook.is_empty(self) -> Bool { @entries.is_empty() }

pub fn Logbook.entry(self, night: Night) -> Entry { @entries.get(night.slug()) else Entry {} }

// Saves the change that a tab made to the ink and pencil that it had `seen`.
pub fn Logbook.save_draft(edit self, night: Night, puzzle: Puzzle, seen: Draft, next: Draft) {
  spec was = old @entry(night)
  spec is_start_over = seen.ink != Sheet {} and next.ink == Sheet {}
  spec is_refused = seen.is_in_pencil() and was.marks != seen.ink and not is_start_over

  // Nothing is pencilled or inked from a supposition whose ink another tab has changed. Otherwise
  // the ink is saved square by square.
  claim if is_refused { @entry(night) == was }
  claim every hour: Hour {
    every square: Square {
      @entry(night).marks.ink(hour, square)
        == if is_refused or next.ink.ink(hour, square) == seen.ink.ink(hour, square) {
          was.marks.ink(hour, square)
        } else {
          next.ink.ink(hour, square)
        }
    }
  }

  claim @entry(night).had_hint == was.had_hint
  claim @entry(night).was_solved
    == (was.was_solved
      or (next.ink != seen.ink
        and not is_refused
        and Survey.of(puzzle.evidence.fog, @entry(night).marks).is_solved(puzzle.answer)))

  // Pencil changes no ink, star or solved night.
  claim if next.ink == seen.ink {
    @entry(night) == Entry { ..was, pencil: @entry(night).pencil }
  }

  // If no other tab has marked the night, this saves just what the player has.
  claim if was.draft() == seen.as_saved() { @entry(night).draft() == next.as_saved() }

  // Pencil is never left on ink other than what it was made over.
  claim if @entry(night).marks != was.marks and @entry(night).marks != next.ink {
    @entry(night).pencil == no_pencil
  }

  claim every other: Night { other == night or @entry(other) == old @entry(other) }

  before = @entry(night).draft()
  if seen.is_in_pencil() and before.ink != seen.ink {
    // Another tab's ink has dropped this supposition, so only Start over still counts.
    if next.clears_the_ink_of(seen) { @save_marks(night, puzzle, seen.ink, next.ink) }
    return
  }

  if next.ink != seen.ink { @save_marks(night, puzzle, seen.ink, next.ink) }

  // The pencil is only saved over the ink that it was made on.
  entry = @entry(night)
  proof same_marks(entry.marks, next.ink)
  if entry.marks != next.ink { return }
  steps = if entry.marks == before.ink {
    steps_with_change(before.steps(), seen.steps(), next.steps())
  } else {
    next.steps()
  }

  @entries[night.slug()] = entry.with_pencil(steps)
}

// Saves the change that a tab made to the ink that it had `seen`. A night stays solved even if it's
// played again.
fn Logbook.save_marks(edit self, night: Night, puzzle: Puzzle, seen: Sheet, next: Sheet) {
  spec was = old @entry(night)

  // The squares that the player changed are saved, and the rest keep what any tab has put there.
  claim every hour: Hour {
    every square: Square {
      @entry(night).marks.ink(hour, square)
        == if next.ink(hour, square) == seen.ink(hour, square) {
          was.marks.ink(hour, square)
        } else {
          next.ink(hour, square)
        }
    }
  }

  // A change to the ink drops the supposition that was made over it.
  claim @entry(night).pencil
    == if @entry(night).marks == was.marks { was.pencil } else { no_pencil }
  claim @entry(night).had_hint == was.had_hint
  claim @entry(night).was_solved
    == (was.was_solved
      or Survey.of(puzzle.evidence.fog, @entry(night).marks).is_solved(puzzle.answer))
  claim every other: Night { other == night or @entry(other) == old @entry(other) }

  proof slugs_read_back()  // So no other night is kept under this key.
  before = @entry(night)
  marks = before.marks.with_change(seen, next)
  was_solved = before.was_solved or Survey.of(puzzle.evidence.fog, marks).is_solved(puzzle.answer)
  kept = if marks == before.marks { before } else { before.with_pencil([]) }
  @entries[night.slug()] = Entry { ..kept, marks, was_solved }
}

// A hint only counts against a night that hasn't been solved yet.
pub fn Logbook.note_hint(edit self, night: Night) {
  spec was = old @entry(night)
  claim @entry(night) == Entry { ..was, had_hint: was.had_hint or not was.was_solved }
  claim every other: Night { other == night or @entry(other) == old @entry(other) }

  before = @entry(night)
  if not before.was_solved { @entries[night.slug()] = Entry { ..before, had_hint: true } }
}

// Returns the first unsolved night after this one, going round to the start if need be.
pub fn Logbook.next_unsolved(self, after: Night) -> Night? {
  nights = all_nights()
  at = nights.find(after) else panic("every night is listed")
  (nights[at + 1..] + nights[..at]).first_where(night => not @entry(night).was_solved)
}
