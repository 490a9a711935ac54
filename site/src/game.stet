// The night that's on the desk, and the marks that have been made on it.
import router
import storage
import extra/undo
import ./draft { Draft }
import ./evidence { Report }
import ./grid { Area, Square, area_of, nowhere }
import ./hint { Hint, forced_by, hint_for }
import ./night { Night, first_night }
import ./overlay { Overlay }
import ./setter
import ./sheet { Mark, Sheet, Survey }
import ./shelf
import ./supposition { Ending, finding_of, ink_after }
import ./trouble { trouble_to_tell }
import ./voyage { Hour }
import ./wording

pub live book = shelf.book

// This is saved by every tab that opens, so in the logbook it could undo another tab's mark.
live bookmark = storage.slot("boats-inside-the-fog-bookmark", "")
live last_opened = @bookmark.found else @book.last_opened

pub live tonight = Night.from_slug(router.query("night") else @last_opened) else first_night
pub live puzzle = setter.puzzle_for(@tonight)
pub live saved_draft = @book.entry(@tonight).draft()

// A supposition that has no marks isn't saved, so only this tab knows of it.
pub live draft = if @own_draft.as_saved() == @saved_draft { @own_draft } else { @saved_draft }
live ink = @saved_draft.ink
pub live is_solved = Survey.of(@puzzle.evidence.fog, @ink).is_solved(@puzzle.answer)
pub live is_in_pencil = @draft.is_in_pencil() and not @is_solved

// A night can be solved by crosses alone, and then its boats are filled in.
pub live overlay = if @is_solved {
  Overlay.of(@puzzle.evidence, Sheet.of(@shown_voyage), [])
} else {
  Overlay.of(@puzzle.evidence, @ink, @draft.steps())
}

pub live survey = @overlay.survey
pub live endings = Ending.all.filter(ending => ink_after(ending, @overlay) is not none)
pub live finding = finding_of(@overlay)
pub live can_pencil_the_opposite = @finding is :something_is_wrong(_)
pub live warning = trouble_to_tell(@survey, @puzzle.evidence)

// The mark that a plain click makes.
pub var tool = Mark.cross

// The hour of the latest mark, from which its effects ripple out.
pub var marked_hour: Hour = 0

// Something that the player has asked to be told. It lasts until the marks change.
pub type Aside = remark(Text) | hint | doubt(Report)

pub var aside: Aside? = none

// Asking the same thing again leaves the aside as it was, so this is the only sign of it.
pub var times_asked = 0
var history = undo.History<Draft>.new()

// The draft that the history leads up to. If the saved one differs, another tab has changed it.
var own_draft = Draft {}

pub live advice = if @aside == :hint and not @is_solved { hint_for(@puzzle, @ink) } else { none }
pub live doubted = if @is_solved and @aside is some(:doubt(report)) { some(report) } else { none }
pub live shown_voyage = @puzzle.voyage_without(@doubted)
pub live can_undo = @history.can_undo()
pub live can_redo = @history.can_redo()
pub live has_marks = @saved_draft != Draft {}

task open_night {
  restart on @tonight, router.query("night")

  forget_steps()
  slug = @tonight.slug()
  @bookmark.set(slug)

  // The address always names the night, so that it can be sent to a friend.
  if router.query("night") != slug { router.replace("?night={slug}") }
}

task heed_other_tabs {
  restart on @draft, @own_draft

  if @draft != @own_draft { forget_steps() }
}

// Undo mustn't bring back a sheet from another night, or from before another tab's marks.
fn forget_steps() {
  @history.clear()
  @own_draft = @saved_draft
  @aside = none
}

pub fn thick_fog(hour: Hour) -> Area {
  if @is_solved { nowhere } else { @survey.board.possible[hour] }
}

// Returns the squares that a hint says to mark, or where a rival voyage departs from the truth.
pub fn ringed(hour: Hour) -> Area {
  @advice?.targets(hour) else @shown_voyage.boats_at(hour).minus(@puzzle.answer.boats_at(hour))
}

pub fn choose_tool(mark: Mark) { @tool = mark }

pub fn other_tool() -> Mark { @tool.opposite() }

// Makes a mark, or rubs it out if it's there already.
pub fn toggle(hour: Hour, square: Square, mark: Mark) {
  if @is_solved { return }
  marked = @survey.sheet.boats[hour].size()
  if wording.why_clear(@overlay.look(hour, square), hour, square, marked) is some(reason) {
    is_pencil = @overlay.pencilled(hour).has(square)
    tell(:remark(if is_pencil { "{reason} That rests on your pencil." } else { reason }))
  } else if is_locked(hour, square) {
    tell(:remark(wording.is_ink(hour, square)))
  } else {
    write(hour, [square], if @survey.sheet.mark_at(hour, square) == mark { none } else { mark })
  }
}

// Ink can't be changed during a supposition.
pub fn is_locked(hour: Hour, square: Square) -> Bool {
  @is_in_pencil and @ink.marked(hour).has(square)
}

pub fn press_buoy(report: Report) {
  if not @is_solved {
    follow_report(report)
  } else if @doubted == report {
    put_aside_away()
  } else {
    tell(:doubt(report))
  }
}

fn tell(take answer: Aside) {
  @aside = answer
  @times_asked += 1
}

pub fn put_aside_away() { @aside = none }

// Makes the marks that a report forces by itself, to save making them one by one.
fn follow_report(report: Report) {
  forced = forced_by(report, @survey.board, @puzzle.evidence) else {
    tell(:remark(wording.forces_nothing(report)))
    return
  }

  if not @is_in_pencil { return write_down(forced) }
  @marked_hour = report.hour
  take_step(Draft { ink: @ink, pencil: @draft.steps() + [:buoy(report)] })
}

pub fn ask_for_hint() {
  if @is_in_pencil {
    tell(:remark("Hint is off while you're in pencil."))
    return
  }

  tell(:hint)
  opened = @tonight
  shelf.save(it => it.note_hint(opened))
}

pub fn take_hint() {
  if @advice is some(given) { write_down(given) }
}

fn write_down(given: Hint) {
  write(given.hour(), given.targets(given.hour()).squares(), given.mark())
}

// Marks some squares as one step, which Undo takes back. All of a drag is a single step.
pub fn write(hour: Hour, squares: [Square], mark: Mark?, joins_last_step: Bool = false) {
  if @is_solved { return }
  var next = copy @draft
  if @is_in_pencil {
    next.pencil = @overlay.steps_after(hour, squares, mark, joins_last_step)
  } else {
    next.ink.write(hour, area_of(squares), mark)
  }

  @marked_hour = hour
  if joins_last_step { replace_draft(next) } else { take_step(next) }
}

pub fn begin_supposition() {
  if @is_in_pencil {
    tell(:remark("You're in pencil already. Drop it takes you back to ink."))
  } else if not @is_solved {
    take_step(Draft { ink: @ink, pencil: some([]) })
  }
}

// Does nothing unless it's offered.
pub fn pencil_the_opposite() {
  :something_is_wrong(last) = @finding else return
  @marked_hour = last.hour
  take_step(Draft { ink: @ink, pencil: @overlay.steps_with_opposite() })
}

// Does nothing unless that ending is offered.
pub fn end_supposition(ending: Ending) {
  if not @is_in_pencil { return }
  inked = ink_after(ending, @overlay) else return
  if ending == :ink_the_opposite { @marked_hour = @overlay.guesses[0].hour }
  take_step(Draft { ink: inked })
}

pub fn start_over() { take_step(Draft {}) }

pub fn step_back() {
  var next = copy @draft
  if @history.undo(edit next) { replace_draft(next) }
}

pub fn step_forward() {
  var next = copy @draft
  if @history.redo(edit next) { replace_draft(next) }
}

fn take_step(next: Draft) {
  @history.record(@draft)
  replace_draft(next)
}

fn replace_draft(next: Draft) {
  (opened, its_puzzle, seen) = (@tonight, @puzzle, @draft)
  if next.as_saved() != @saved_draft {
    shelf.save(it => it.save_draft(opened, its_puzzle, seen, next))
  }

  @own_draft = next
  @aside = none
}
