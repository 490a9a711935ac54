// The night that's on the desk, and the marks that have been made on it.
import router
import storage
import extra/undo
import ./evidence { Report }
import ./grid { Area, Square, nowhere, only }
import ./hint { Hint, forced_by, hint_for }
import ./night { Night, first_night }
import ./setter
import ./sheet { Mark, Sheet, Survey }
import ./shelf
import ./trouble { trouble_to_tell }
import ./voyage { Hour }
import ./wording

pub live book = shelf.book

// This is saved by every tab that opens, so in the logbook it could undo another tab's mark.
live bookmark = storage.slot("boats-inside-the-fog-bookmark", "")
live last_opened = @bookmark.found else @book.last_opened

pub live tonight = Night.from_slug(router.query("night") else @last_opened) else first_night
pub live puzzle = setter.puzzle_for(@tonight)
pub live marks = @book.entry(@tonight).marks
live marked_survey = Survey.of(@puzzle.evidence.fog, @marks)
pub live is_solved = @marked_survey.is_solved(@puzzle.answer)

// A night can be solved by crosses alone, and then its boats are filled in.
pub live survey = if @is_solved {
  Survey.of(@puzzle.evidence.fog, Sheet.of(@shown_voyage))
} else {
  @marked_survey
}

pub live first_trouble = trouble_to_tell(@survey, @puzzle.evidence)

// The mark that a plain click makes.
pub var tool = Mark.cross

// The hour of the latest mark, from which its effects ripple out.
pub var marked_hour: Hour = 0

// Something that the player has asked to be told. It lasts until the marks change.
pub type Aside = remark(Text) | hint | doubt(Report)

pub var aside: Aside? = none
var history = undo.History<Sheet>.new()

// The sheet that the history leads up to. If the marks differ from it, another tab has changed
// them.
var own_marks = Sheet {}

pub live advice = if @aside == :hint and not @is_solved { hint_for(@puzzle, @marks) } else { none }
pub live doubted = if @is_solved and @aside is some(:doubt(report)) { some(report) } else { none }
pub live shown_voyage = @puzzle.voyage_without(@doubted)
pub live can_undo = @history.can_undo()
pub live can_redo = @history.can_redo()
pub live has_marks = @marks != Sheet {}

task open_night {
  restart on @tonight, router.query("night")

  forget_steps()
  slug = @tonight.slug()
  @bookmark.set(slug)

  // The address always names the night, so that it can be sent to a friend.
  if router.query("night") != slug { router.replace("?night={slug}") }
}

task heed_other_tabs {
  restart on @marks

  if @marks != @own_marks { forget_steps() }
}

// Undo mustn't bring back a sheet from another night, or from before another tab's marks.
fn forget_steps() {
  @history.clear()
  @own_marks = @marks
  @aside = none
}

pub fn thick_fog(hour: Hour) -> Area {
  if @is_solved { nowhere } else { @survey.board.possible[hour] }
}

// Returns the squares that a hint says to mark, or where a rival voyage departs from the truth.
pub fn ringed(hour: Hour) -> Area {
  @advice?.targets(hour) else @shown_voyage.boats_at(hour).minus(@puzzle.answer.boats_at(hour))
}

pub fn choose_tool(mark: Mark) { @tool = mark }

pub fn other_tool() -> Mark { @tool.opposite() }

// Makes a mark, or rubs it out if it's there already.
pub fn toggle(hour: Hour, square: Square, mark: Mark) {
  if @is_solved { return }
  marked = @marks.boats[hour].size()
  if wording.why_clear(@survey.look(hour, square), hour, square, marked) is some(reason) {
    @aside = :remark(reason)
  } else {
    write(hour, only(square), if @marks.mark_at(hour, square) == mark { none } else { mark })
  }
}

pub fn press_buoy(report: Report) {
  if not @is_solved {
    follow_report(report)
  } else {
    @aside = if @doubted == report { none } else { :doubt(report) }
  }
}

pub fn put_aside_away() { @aside = none }

// Makes the marks that a report forces by itself, to save making them one by one.
fn follow_report(report: Report) {
  if forced_by(report, @survey.board, @puzzle.evidence) is some(forced) {
    write_down(forced)
  } else {
    @aside = :remark(wording.forces_nothing(report))
  }
}

pub fn ask_for_hint() {
  @aside = :hint
  opened = @tonight
  shelf.save(it => it.note_hint(opened))
}

pub fn take_hint() {
  if @advice is some(given) { write_down(given) }
}

fn write_down(given: Hint) {
  write(given.hour(), given.targets(given.hour()), given.mark())
}

// Marks some squares as one step, which Undo takes back. All of a drag is a single step.
pub fn write(hour: Hour, squares: Area, mark: Mark?, joins_last_step: Bool = false) {
  if @is_solved { return }
  if not joins_last_step { @history.record(@marks) }
  var next = copy @marks
  next.write(hour, squares, mark)
  @marked_hour = hour
  replace_marks(next)
}

pub fn start_over() {
  @history.record(@marks)
  replace_marks(Sheet {})
}

pub fn step_back() {
  var next = copy @marks
  if @history.undo(edit next) { replace_marks(next) }
}

pub fn step_forward() {
  var next = copy @marks
  if @history.redo(edit next) { replace_marks(next) }
}

fn replace_marks(next: Sheet) {
  (opened, its_puzzle, seen) = (@tonight, @puzzle, @marks)
  shelf.save(it => it.save_marks(opened, its_puzzle, seen, next))
  @own_marks = next
  @aside = none
}
