// How tonight's game stands: all that follows from the puzzle, the marks and the aside. Nothing
// here changes them.
import ./aside
import ./draft { Draft }
import ./grid { Area, nowhere }
import ./hint { hint_for }
import ./history
import ./overlay { Overlay }
import ./sheet { Sheet, Survey }
import ./tonight
import ./trouble { trouble_to_tell }
import ./voyage { Hour }

pub live ink = history.saved_draft.ink
pub live has_marks = history.saved_draft != Draft {}
pub live is_solved = Survey.of(tonight.puzzle.evidence.fog, @ink).is_solved(tonight.puzzle.answer)
pub live is_in_pencil = history.draft.is_in_pencil() and not @is_solved

// A night can be solved by crosses alone, and then its boats are filled in.
pub live overlay = if @is_solved {
  Overlay.of(tonight.puzzle.evidence, Sheet.of(@shown_voyage), [])
} else {
  Overlay.of(tonight.puzzle.evidence, @ink, history.draft.steps())
}

pub live survey = @overlay.survey
pub live warning = trouble_to_tell(@survey, tonight.puzzle.evidence)

pub live advice = if aside.current == :hint and not @is_solved {
  hint_for(tonight.puzzle, @ink)
} else {
  none
}

// On a solved night, a buoy can show the tracks that would fit without its report.
pub live doubted = if @is_solved and aside.current is some(:doubt(report)) {
  some(report)
} else {
  none
}

pub live shown_voyage = tonight.puzzle.voyage_without(@doubted)

pub fn thick_fog(hour: Hour) -> Area {
  if @is_solved { nowhere } else { @survey.board.possible[hour] }
}

// Returns the squares that a hint says to mark, or where a rival voyage departs from the truth.
pub fn ringed(hour: Hour) -> Area {
  @advice?.targets(hour)
    else @shown_voyage.boats_at(hour).minus(tonight.puzzle.answer.boats_at(hour))
}
