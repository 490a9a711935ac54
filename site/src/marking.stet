// What a square, a buoy, Hint and Start over do when they're pressed.
import ./aside
import ./draft { Draft }
import ./evidence { Report }
import ./game
import ./grid { Square, area_of }
import ./hint { Hint, forced_by }
import ./history
import ./sheet { Mark }
import ./shelf
import ./tonight
import ./voyage { Hour }
import ./wording

// Makes a mark, or rubs it out if it's there already.
pub fn toggle(hour: Hour, square: Square, mark: Mark) {
  if game.is_solved { return }
  marked = game.survey.sheet.boats[hour].size()
  if wording.why_clear(game.overlay.look(hour, square), hour, square, marked) is some(reason) {
    is_pencil = game.overlay.pencilled(hour).has(square)
    aside.tell(:remark(if is_pencil { "{reason} That rests on your pencil." } else { reason }))
  } else if is_locked(hour, square) {
    aside.tell(:remark(wording.is_ink(hour, square)))
  } else {
    write(hour, [square], if game.survey.sheet.mark_at(hour, square) == mark { none } else { mark })
  }
}

// Ink can't be changed during a supposition.
pub fn is_locked(hour: Hour, square: Square) -> Bool {
  game.is_in_pencil and game.ink.marked(hour).has(square)
}

pub fn press_buoy(report: Report) {
  if not game.is_solved {
    follow_report(report)
  } else if game.doubted == report {
    aside.put_away()
  } else {
    aside.tell(:doubt(report))
  }
}

// Makes the marks that a report forces by itself, to save making them one by one.
fn follow_report(report: Report) {
  forced = forced_by(report, game.survey.board, tonight.puzzle.evidence) else {
    aside.tell(:remark(wording.forces_nothing(report)))
    return
  }

  if not game.is_in_pencil { return write_down(forced) }
  steps = history.draft.steps() + [:buoy(report)]
  history.mark_chart(report.hour, Draft { ink: game.ink, pencil: steps })
}

pub fn ask_for_hint() {
  if game.is_in_pencil {
    aside.tell(:remark("Hint is off while you're in pencil."))
    return
  }

  aside.tell(:hint)
  opened = tonight.night
  shelf.save(it => it.note_hint(opened))
}

pub fn take_hint() {
  if game.advice is some(given) { write_down(given) }
}

fn write_down(given: Hint) {
  write(given.hour(), given.targets(given.hour()).squares(), given.mark())
}

// Marks some squares as one step, which Undo takes back.
pub fn write(hour: Hour, squares: [Square], mark: Mark?, joins_last_step: Bool = false) {
  if game.is_solved { return }
  var next = copy history.draft
  if game.is_in_pencil {
    next.pencil = game.overlay.steps_after(hour, squares, mark, joins_last_step)
  } else {
    next.ink.write(hour, area_of(squares), mark)
  }

  history.mark_chart(hour, next, joins_last_step: joins_last_step)
}

pub fn start_over() { history.take_step(Draft {}) }
