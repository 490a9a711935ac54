// Tonight's draft, and the steps that led to it. Every change to the marks is made here, which
// saves it and lets Undo take it back.
import extra/undo
import ./aside
import ./draft { Draft }
import ./shelf
import ./tonight
import ./voyage { Hour }

// What the logbook has, whichever tab put it there.
pub live saved_draft = shelf.book.entry(tonight.night).draft()

// What this tab's own steps have led to. It may have a supposition with no marks, which isn't
// saved. If it differs from the saved draft in any other way, another tab has changed that.
var own_draft = Draft {}

// What's on the charts: this tab's own draft, for as long as that agrees with the saved one.
pub live draft = if @own_draft.as_saved() == @saved_draft { @own_draft } else { @saved_draft }

var steps = undo.History<Draft>.new()
pub live can_undo = @steps.can_undo()
pub live can_redo = @steps.can_redo()

// The hour of the latest mark, from which its effects ripple out.
pub var marked_hour: Hour = 0

task open_night {
  restart on tonight.night, tonight.asked_for

  forget_steps()
}

task heed_other_tabs {
  restart on @draft, @own_draft

  if @draft != @own_draft { forget_steps() }
}

// Undo mustn't bring back a sheet from another night, or from before another tab's marks.
fn forget_steps() {
  @steps.clear()
  @own_draft = @saved_draft
  aside.put_away()
}

pub fn take_step(next: Draft) {
  @steps.record(@draft)
  replace_draft(next)
}

// Takes a step that marks this hour's chart. All of a drag is a single step, so each of its marks
// after the first joins the last step.
pub fn mark_chart(hour: Hour, next: Draft, joins_last_step: Bool = false) {
  @marked_hour = hour
  if joins_last_step { replace_draft(next) } else { take_step(next) }
}

pub fn step_back() {
  var next = copy @draft
  if @steps.undo(edit next) { replace_draft(next) }
}

pub fn step_forward() {
  var next = copy @draft
  if @steps.redo(edit next) { replace_draft(next) }
}

fn replace_draft(next: Draft) {
  (night, puzzle, seen) = (tonight.night, tonight.puzzle, @draft)
  if next.as_saved() != @saved_draft { shelf.save(it => it.save_draft(night, puzzle, seen, next)) }

  @own_draft = next
  aside.put_away()
}
