// What a supposition has come to, and the ways to end it. Nothing here is given the answer.
import ./grid { Square, only }
import ./overlay { Guess, Overlay }
import ./sheet { Mark, Sheet }
import ./trouble { no_warning_over_right_marks, trouble_to_tell }
import ./voyage { Hour, Voyage }

// The last three come with a warning.
pub type Finding =
  | no_marks
  | holds_so_far
  | all_fits
  | ink_is_wrong
  | guess_is_wrong(Guess)
  | something_is_wrong(last: Guess)

// Whether the supposition has come to something, either a warning or an answer.
pub fn Finding.is_conclusive(self) -> Bool { self is not :no_marks | :holds_so_far }

pub fn finding_of(overlay: Overlay) -> Finding {
  spec is_warned = trouble_to_tell(overlay.survey, overlay.evidence) is not none
  spec was_warned = trouble_to_tell(overlay.unguessed, overlay.evidence) is not none
  claim (result is :ink_is_wrong | :guess_is_wrong(_) | :something_is_wrong(_)) == is_warned
  claim (result == :all_fits)
    == (not is_warned
      and overlay.survey.sheet != overlay.inked.sheet
      and overlay.survey.board.is_settled())
  claim (result == :ink_is_wrong) == (is_warned and was_warned)
  claim (result is :guess_is_wrong(_))
    == (is_warned and not was_warned and overlay.guesses.size == 1)

  // This is when Pencil the opposite is offered, and the guess that it's for.
  claim (result is :something_is_wrong(_))
    == (is_warned and not was_warned and overlay.guesses.size >= 2)
  claim if result is :something_is_wrong(last) { overlay.guesses.last() == last }

  // Whatever the notes blame really is to blame, whichever voyage the boats made.
  claim every voyage: Voyage {
    if overlay.evidence.allows(voyage) and overlay.inked.sheet.is_right(voyage) {
      match result {
        :ink_is_wrong => false
        :guess_is_wrong(guess) => not guess.is_true_of(voyage)
        :something_is_wrong(_) => not overlay.guesses.all(it => it.is_true_of(voyage))
        else => true
      }
    }
  } by {
    // A warning means a wrong mark, whether it came before the guesses or after.
    no_warning_over_right_marks(overlay.unguessed, overlay.evidence, voyage)
    no_warning_over_right_marks(overlay.survey, overlay.evidence, voyage)
  }

  if trouble_to_tell(overlay.survey, overlay.evidence) is none {
    if overlay.survey.sheet == overlay.inked.sheet { return :no_marks }
    return if overlay.survey.board.is_settled() { :all_fits } else { :holds_so_far }
  }

  if trouble_to_tell(overlay.unguessed, overlay.evidence) is not none { return :ink_is_wrong }
  last = overlay.guesses.last() else panic("with no guess, the warning came before any")
  if overlay.guesses.size == 1 { :guess_is_wrong(last) } else { :something_is_wrong(last) }
}

pub table Ending   | label: Str {
  drop_it          | "Drop it"
  ink_it           | "Ink it"
  ink_the_opposite | "Ink the opposite"
}

// Returns the ink that an ending leaves, or none if it isn't offered.
pub fn ink_after(ending: Ending, overlay: Overlay) -> Sheet? {
  spec is_warned = trouble_to_tell(overlay.survey, overlay.evidence) is not none
  spec was_warned = trouble_to_tell(overlay.unguessed, overlay.evidence) is not none
  claim (result is not none) == match ending {
    :drop_it => true
    :ink_it => overlay.survey.sheet != overlay.inked.sheet and not is_warned
    :ink_the_opposite => is_warned and not was_warned and overlay.guesses.size == 1
  }

  claim if ending == :drop_it { result == overlay.inked.sheet }
  claim if ending == :ink_it and result is some(ink) { ink == overlay.survey.sheet }
  claim if ending == :ink_the_opposite and result is some(ink) {
    every hour: Hour {
      every square: Square {
        ink.mark_at(hour, square)
          == if (hour, square) == (overlay.guesses[0].hour, overlay.guesses[0].square) {
            some(if overlay.guesses[0].mark == :boat { Mark.cross } else { Mark.boat })
          } else {
            overlay.inked.sheet.mark_at(hour, square)
          }
      }
    }
  }

  // Ink that's right is still right after Ink the opposite, whatever was done in pencil.
  claim every voyage: Voyage {
    if overlay.evidence.allows(voyage) and overlay.inked.sheet.is_right(voyage) {
      if ending == :ink_the_opposite and result is some(ink) { ink.is_right(voyage) }
    }
  }

  match (ending, finding_of(overlay)) {
    (:drop_it, _) => overlay.inked.sheet
    (:ink_it, :holds_so_far | :all_fits) => overlay.survey.sheet
    (:ink_the_opposite, :guess_is_wrong(guess)) => {
      var ink = copy overlay.inked.sheet
      ink.write(guess.hour, only(guess.square), guess.mark.opposite())
      ink
    }
    else => none
  }
}
