import random
import ./grid { everywhere, only }
import ./night { Night, first_night }
import ./samples { area, first_mist, guess_at, names, report, some_right_marks, some_steps, square }
import ./setter { puzzle_for }

fn on_blank(night: Night, steps: [Step]) -> Overlay {
  Overlay.of(puzzle_for(night).evidence, Sheet {}, steps)
}

test "a buoy's marks are in pencil, but only the player's own are guesses" {
  overlay = on_blank(first_mist, [guess_at(2, "E5", :boat), :buoy(report(1, "D4", 0))])
  expect names(overlay.pencil_marks(1)) == "D4 E4 D5 E5" and names(overlay.pencil_marks(2)) == "E5"
  expect overlay.guesses == [Guess { hour: 2, square: square("E5"), mark: :boat }]
  expect overlay.look(2, square("E5")) == :stranded and overlay.inked.sheet == Sheet {}
}

test "rubbing out a mark takes its whole step and all the later ones" {
  steps = [guess_at(0, "C3", :boat), guess_at(2, "E5", :boat), Step.buoy(report(1, "D4", 0))]
  overlay = on_blank(first_mist, steps)
  expect overlay.steps_without(1, area("E4")) == steps[..2]
  expect overlay.steps_without(2, area("E5")) == steps[..1]
  expect overlay.steps_without(0, area("C3")).is_empty()
  expect overlay.steps_without(0, area("E5")) == steps

  // A buoy's mark that's changed becomes a guess.
  expect overlay.steps_after(1, [square("E4")], :boat, false)
    == steps[..2] + [guess_at(1, "E4", :boat)]
}

test "a drag is one step, and each of its squares is a guess" {
  begun = on_blank(first_night, [guess_at(4, "D5 C5", :cross)])
  overlay = on_blank(first_night, begun.steps_after(4, [square("B5")], :cross, true))
  expect overlay.guesses.map(it => grid.name_of(it.square)) == ["D5", "C5", "B5"]
  expect overlay.steps_without(4, area("B5")).is_empty()
}

fn with_opposite(overlay: Overlay) -> Overlay {
  Overlay.of(overlay.evidence, overlay.inked.sheet, overlay.steps_with_opposite())
}

test "the opposite of the last guess takes the place of it and of all that came after it" {
  first = guess_at(0, "C3", :boat)
  steps = [first, guess_at(2, "E5", :boat), Step.buoy(report(1, "D4", 0))]
  overlay = with_opposite(on_blank(first_mist, steps))
  expect overlay.survey.sheet
    == on_blank(first_mist, [first, guess_at(2, "E5", :cross)]).survey.sheet
  expect overlay.guesses == [Guess { hour: 0, square: square("C3"), mark: :boat }]
  expect overlay.steps_without(2, area("E5")) == [first]
  expect overlay.steps_without(1, area("E4")) == overlay.steps
}

test "the opposite of a drag's last square leaves the rest of the drag as guesses" {
  overlay = with_opposite(on_blank(first_night, [guess_at(1, "E4 E5 D2", :cross)]))
  expect overlay.guesses.map(it => grid.name_of(it.square)) == ["E4", "E5"]
  expect names(overlay.survey.sheet.boats[1]) == "D2"
  expect overlay.steps_without(1, area("D2")) == [guess_at(1, "E4 E5", :cross)]
  expect overlay.steps_without(1, area("E5")).is_empty()
}

test "an opposite makes no mark once a guess that its warning rested on has gone" {
  // The buoy at E3–F4 counted one boat.
  steps = [guess_at(0, "E3", :boat), guess_at(0, "F4", :boat)]
  overlay = with_opposite(on_blank(first_night, steps))
  expect names(overlay.survey.sheet.crosses[0]) == "F4"
  expect on_blank(first_night, overlay.steps[1..]).survey.sheet == Sheet {}
}

test "an opposite can rest on a warning that needed another opposite" {
  steps = [guess_at(0, "E1", :boat), guess_at(2, "E6", :boat), guess_at(4, "D5", :boat)]
  once = with_opposite(on_blank(first_night, steps))
  expect once.look(2, square("E6")) == :stranded
  twice = with_opposite(once)
  expect twice.survey.sheet
    == on_blank(first_night, [steps[0], guess_at(2, "E6", :cross)]).survey.sheet
  expect twice.guesses.size == 1
}

test "a square that the ink has cleared keeps its reason" {
  var ink = Sheet {}
  ink.write(0, area("D3"), :cross)
  overlay = Overlay.of(puzzle_for(first_night).evidence, ink, [:buoy(report(1, "D2", 3))])
  expect overlay.survey.look(1, square("C3")) == :spare
  expect overlay.look(1, square("C3")) == :no_way_in
  expect names(overlay.pencilled(1)) == "C2 D2 E2 D3 D4 E4 E5"
}

test "a square is pencilled just when the pencil has marked it or cleared it" (
  night: Night,
  seed: u32,
) {
  set_time_limit(120s)
  puzzle = puzzle_for(night)
  overlay = Overlay.of(puzzle.evidence, some_right_marks(puzzle, seed), some_steps(puzzle, seed))
  for hour in 0..6 {
    for at in everywhere.squares() {
      (before, now) = (overlay.inked.look(hour, at), overlay.look(hour, at))
      expect overlay.pencilled(hour).has(at) == (before == :fog and now != :fog)
      expect before == :fog or now == before or (before, now) == (:boat, :stranded)
    }
  }
}

// README.md's rules for the pencil, taken plainly: each pencil mark is kept with the number of its
// step.
data Pencilled { step: Int, hour: Hour, square: Square, mark: Mark, is_guess: Bool }

fn sheet_with(ink: Sheet, marks: [Pencilled]) -> Sheet {
  var sheet = ink
  for it in marks { sheet.write(it.hour, only(it.square), it.mark) }
  sheet
}

test "the steps make the same marks and guesses as a plain list of marks" (
  night: Night,
  seed: u32,
) {
  set_time_limit(120s)
  puzzle = puzzle_for(night)
  (evidence, ink) = (puzzle.evidence, some_right_marks(puzzle, seed))
  var rng = random.new(seed), marks = List<Pencilled>(), overlay = Overlay.of(evidence, ink, [])
  for step in 0..40 {
    sheet = sheet_with(ink, marks)
    board = Survey.of(evidence.fog, sheet).board
    var steps = copy overlay.steps
    is_warned = trouble_to_tell(Survey.of(evidence.fog, sheet), evidence) is not none
    if is_warned and marks.count(it => it.is_guess) >= 2 and rng.chance(0.5) {
      at = marks.find_last_where(it => it.is_guess) else panic("there are guesses")
      turned = Pencilled { ..marks[at], step, mark: marks[at].mark.opposite(), is_guess: false }
      marks = marks[..at] + [turned]
      steps = overlay.steps_with_opposite()
    } else if rng.chance(0.15) {
      hour = rng.below(6)
      open = board.open(hour).squares()
      if open.size < 3 { continue }
      dragged = rng.sample(open, 3)
      for at in dragged {
        marks.push(Pencilled { step, hour, square: at, mark: :cross, is_guess: true })
      }

      steps = overlay.steps_after(hour, dragged, :cross, false)
    } else if rng.chance(0.4) {
      clicked = evidence.reports[rng.below(evidence.reports.size)]
      forced = forced_by(clicked, board, evidence) else continue
      mark = forced.mark() else panic("a buoy never rubs out")
      for at in forced.targets(clicked.hour).squares() {
        marks.push(Pencilled { step, hour: clicked.hour, square: at, mark, is_guess: false })
      }

      steps.push(:buoy(clicked))
    } else {
      (hour, mark) = (rng.below(6), Mark.all[rng.below(2)])
      at = rng.sample(evidence.fog[hour].squares(), 1)[0]
      earlier = copy marks.first_where(it => (it.hour, it.square) == (hour, at))
      if earlier is none and not board.open(hour).has(at) { continue }
      if earlier is some(found) { marks.retain(it => it.step < found.step) }
      rubs_out = earlier?.mark == mark
      if not rubs_out {
        marks.push(Pencilled { step, hour, square: at, mark, is_guess: true })
      }

      steps = overlay.steps_after(hour, [at], if rubs_out { none } else { mark }, false)
    }

    overlay = Overlay.of(evidence, ink, steps)
    expect overlay.survey.sheet == sheet_with(ink, marks)
    expect overlay.guesses == marks
      .filter(it => it.is_guess)
      .map(it => Guess { hour: it.hour, square: it.square, mark: it.mark })
  }
}

// Nested JSON would be too deep to read after about thirty presses.
test "dozens of opposites, each inside the next, can be saved and read back" {
  set_time_limit(120s)
  evidence = puzzle_for(Night { weather: :murk, number: 1 }).evidence

  // Four boats raise a warning that lasts, and then each cross is the one that clears least.
  var overlay = Overlay.of(evidence, Sheet {}, [:guess(0, evidence.fog[0].squares()[..4], :boat)])
  loop {
    var choices = List<Overlay>()
    for hour in 1..6 {
      for at in overlay.survey.board.open(hour).squares() {
        choices.push(overlay)
        choices[choices.size - 1].add(:guess(hour, [at], :cross))
      }
    }

    overlay = choices.min_by(it => it.survey.progress().0) else break
  }

  expect overlay.guesses.size > 44
  for left in reverse 4..overlay.guesses.size {
    overlay = with_opposite(overlay)
    expect overlay.guesses.size == left and overlay.survey.sheet.boats.sum(it => it.size()) == 5
    expect json.decode<List<Step>>(json.encode(overlay.steps)) == overlay.steps
  }
}
