// The night that's on the desk, and the marks that have been made on it.
import ./aside
import ./draft { Draft }
import ./evidence { Report }
import ./grid { Area, Square, area_of, nowhere }
import ./hint { Hint, forced_by, hint_for }
import ./history
import ./overlay { Overlay }
import ./sheet { Mark, Sheet, Survey }
import ./shelf
import ./supposition { Ending, finding_of, ink_after }
import ./tonight
import ./trouble { trouble_to_tell }
import ./voyage { Hour }
import ./wording

live ink = history.saved_draft.ink
pub live is_solved = Survey.of(tonight.puzzle.evidence.fog, @ink).is_solved(tonight.puzzle.answer)
pub live is_in_pencil = history.draft.is_in_pencil() and not @is_solved

// A night can be solved by crosses alone, and then its boats are filled in.
pub live overlay = if @is_solved {
  Overlay.of(tonight.puzzle.evidence, Sheet.of(@shown_voyage), [])
} else {
  Overlay.of(tonight.puzzle.evidence, @ink, history.draft.steps())
}

pub live survey = @overlay.survey
pub live endings = Ending.all.filter(ending => ink_after(ending, @overlay) is not none)
pub live finding = finding_of(@overlay)
pub live can_pencil_the_opposite = @finding is :something_is_wrong(_)
pub live warning = trouble_to_tell(@survey, tonight.puzzle.evidence)

// The mark that a plain click makes.
pub var tool = Mark.cross

pub live advice = if aside.current == :hint and not @is_solved {
  hint_for(tonight.puzzle, @ink)
} else {
  none
}

pub live doubted = if @is_solved and aside.current is some(:doubt(report)) {
  some(report)
} else {
  none
}

pub live shown_voyage = tonight.puzzle.voyage_without(@doubted)
pub live has_marks = history.saved_draft != Draft {}

pub fn thick_fog(hour: Hour) -> Area {
  if @is_solved { nowhere } else { @survey.board.possible[hour] }
}

// Returns the squares that a hint says to mark, or where a rival voyage departs from the truth.
pub fn ringed(hour: Hour) -> Area {
  @advice?.targets(hour)
    else @shown_voyage.boats_at(hour).minus(tonight.puzzle.answer.boats_at(hour))
}

pub fn choose_tool(mark: Mark) { @tool = mark }

pub fn other_tool() -> Mark { @tool.opposite() }

// Makes a mark, or rubs it out if it's there already.
pub fn toggle(hour: Hour, square: Square, mark: Mark) {
  if @is_solved { return }
  marked = @survey.sheet.boats[hour].size()
  if wording.why_clear(@overlay.look(hour, square), hour, square, marked) is some(reason) {
    is_pencil = @overlay.pencilled(hour).has(square)
    aside.tell(:remark(if is_pencil { "{reason} That rests on your pencil." } else { reason }))
  } else if is_locked(hour, square) {
    aside.tell(:remark(wording.is_ink(hour, square)))
  } else {
    write(hour, [square], if @survey.sheet.mark_at(hour, square) == mark { none } else { mark })
  }
}

// Ink can't be changed during a supposition.
pub fn is_locked(hour: Hour, square: Square) -> Bool {
  @is_in_pencil and @ink.marked(hour).has(square)
}

pub fn press_buoy(report: Report) {
  if not @is_solved {
    follow_report(report)
  } else if @doubted == report {
    aside.put_away()
  } else {
    aside.tell(:doubt(report))
  }
}

// Makes the marks that a report forces by itself, to save making them one by one.
fn follow_report(report: Report) {
  forced = forced_by(report, @survey.board, tonight.puzzle.evidence) else {
    aside.tell(:remark(wording.forces_nothing(report)))
    return
  }

  if not @is_in_pencil { return write_down(forced) }
  history.mark_chart(report.hour, Draft {
    ink: @ink,
    pencil: history.draft.steps() + [:buoy(report)],
  })
}

pub fn ask_for_hint() {
  if @is_in_pencil {
    aside.tell(:remark("Hint is off while you're in pencil."))
    return
  }

  aside.tell(:hint)
  opened = tonight.night
  shelf.save(it => it.note_hint(opened))
}

pub fn take_hint() {
  if @advice is some(given) { write_down(given) }
}

fn write_down(given: Hint) {
  write(given.hour(), given.targets(given.hour()).squares(), given.mark())
}

// Marks some squares as one step, which Undo takes back. All of a drag is a single step.
pub fn write(hour: Hour, squares: [Square], mark: Mark?, joins_last_step: Bool = false) {
  if @is_solved { return }
  var next = copy history.draft
  if @is_in_pencil {
    next.pencil = @overlay.steps_after(hour, squares, mark, joins_last_step)
  } else {
    next.ink.write(hour, area_of(squares), mark)
  }

  history.mark_chart(hour, next, joins_last_step: joins_last_step)
}

pub fn begin_supposition() {
  if @is_in_pencil {
    aside.tell(:remark("You're in pencil already. Drop it takes you back to ink."))
  } else if not @is_solved {
    history.take_step(Draft { ink: @ink, pencil: some([]) })
  }
}

// Does nothing unless it's offered.
pub fn pencil_the_opposite() {
  :something_is_wrong(last) = @finding else return
  history.mark_chart(last.hour, Draft { ink: @ink, pencil: @overlay.steps_with_opposite() })
}

// Does nothing unless that ending is offered.
pub fn end_supposition(ending: Ending) {
  if not @is_in_pencil { return }
  next = Draft { ink: ink_after(ending, @overlay) else return }
  if ending == :ink_the_opposite {
    history.mark_chart(@overlay.guesses[0].hour, next)
  } else {
    history.take_step(next)
  }
}

pub fn start_over() { history.take_step(Draft {}) }
