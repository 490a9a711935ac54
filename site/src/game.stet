// The night that's on the desk, and the marks that have been made on it.
import router
import storage
import extra/undo
import ./deduction { Deduction, deduce }
import ./evidence { Report }
import ./grid { Area, Square, only }
import ./hint { hint_for }
import ./logbook { Logbook }
import ./night { Night, first_night }
import ./setter
import ./sheet { Mark, Sheet, Survey }
import ./trouble { troubles }
import ./voyage { Hour }
import ./wording

// Undo mustn't bring back a sheet from before another tab's marks.
live saved = storage.slot("boats-inside-the-fog", Logbook {}, on.outside_change: @history.clear())
pub live book = @saved.value

pub live tonight = Night.from_slug(router.query("night") else @book.last_opened) else first_night
pub live puzzle = setter.puzzle_for(@tonight)
pub live marks = @book.entry(@tonight).marks
pub live survey = Survey.of(@puzzle.evidence.fog, @marks)
pub live first_trouble = troubles(@survey.board, @puzzle.evidence).first()

// The mark that a plain click makes.
pub var tool = Mark.cross

// The hour of the latest mark, from which its effects ripple out.
pub var marked_hour: Hour = 0

// The answer to a click that changed nothing. It lasts until the marks change.
pub var remark: Text? = none
var wants_hint = false
var history = undo.History<Sheet>.new()

pub live advice = if @wants_hint { hint_for(@puzzle, @marks) } else { none }
pub live can_undo = @history.can_undo()
pub live can_redo = @history.can_redo()
pub live has_marks = @marks != Sheet {}

task open_night {
  restart on @tonight, router.query("night")

  @history.clear()
  @remark = none
  @wants_hint = false
  slug = @tonight.slug()
  @saved.change(it => it.last_opened = copy slug)

  // The address always names the night, so that it can be sent to a friend.
  if router.query("night") != slug { router.replace("?night={slug}") }
}

pub fn choose_tool(mark: Mark) { @tool = mark }

pub fn other_tool() -> Mark {
  if @tool == :cross { :boat } else { :cross }
}

// Makes a mark, or rubs it out if it's there already.
pub fn toggle(hour: Hour, square: Square, mark: Mark) {
  if wording.why_clear(@survey.look(hour, square), hour, square) is some(reason) {
    @remark = reason
  } else {
    write(hour, only(square), if @marks.mark_at(hour, square) == mark { none } else { mark })
  }
}

// Makes the marks that a report forces by itself, to save making them one by one.
pub fn follow_report(report: Report) {
  forced = deduce(@survey.board, @puzzle.evidence, report.hour, :clear(:report(report), []))
    else deduce(@survey.board, @puzzle.evidence, report.hour, :fill(:report(report)))
  if forced is some(found) {
    write_down(found)
  } else {
    @remark =
      "{wording.reported(report)} in the four squares around it. That forces no new mark by itself."
  }
}

pub fn ask_for_hint() {
  @remark = none
  @wants_hint = true
  opened = @tonight
  @saved.change(it => it.note_hint(opened))
}

pub fn take_hint() {
  given = @advice else return
  match given {
    :mistake(hour, square) => write(hour, only(square), none)
    :step(found) => write_down(found)
  }
}

fn write_down(found: Deduction) {
  write(found.hour, found.squares, if found.argument is :fill(_) { :boat } else { :cross })
}

// Marks some squares as one step, which Undo takes back. All of a drag is a single step.
pub fn write(hour: Hour, squares: Area, mark: Mark?, joins_last_step: Bool = false) {
  if not joins_last_step { @history.record(@marks) }
  var next = copy @marks
  next.write(hour, squares, mark)
  @marked_hour = hour
  replace_marks(next)
}

pub fn start_over() {
  @history.record(@marks)
  replace_marks(Sheet {})
}

pub fn step_back() {
  var next = copy @marks
  if @history.undo(edit next) { replace_marks(next) }
}

pub fn step_forward() {
  var next = copy @marks
  if @history.redo(edit next) { replace_marks(next) }
}

fn replace_marks(next: Sheet) {
  opened = @tonight
  is_done = Survey.of(@puzzle.evidence.fog, next).is_solved(@puzzle.answer)
  @saved.change(it => it.save_marks(opened, next, is_done))
  @remark = none
  @wants_hint = false
}
