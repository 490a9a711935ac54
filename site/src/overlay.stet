// The pencil, laid over the ink. Only the player's steps are kept, and a buoy's marks are worked
// out again from them, so no mark can outlast what it rests on. Nothing here is given the answer.
import json { Json }
import ./carry
import ./deduction { may_be }
import ./evidence { Evidence, Report }
import ./grid { Area, Square, area_of, is_move, size_grows }
import ./hint { forced_by }
import ./sheet { Look, Mark, Sheet, Survey, marks_only_clear_fog }
import ./voyage { Hour, Voyage, boat_count, hour_count }

// A click or a key guesses at one square, and a drag at several.
pub type Step = guess(hour: Hour, squares: List<Square>, mark: Mark) | buoy(Report)
pub Step is Json

pub data Guess { hour: Hour, square: Square, mark: Mark }

pub spec fn Guess.is_true_of(self, voyage: Voyage) -> Bool {
  voyage.fleets[@hour].has(@square) == (@mark == :boat)
}

pub type Overlay {
  pub readonly evidence: Evidence,
  pub readonly steps: List<Step>,
  pub readonly guesses: List<Guess>,
  // The ink by itself.
  pub readonly inked: Survey,
  // The ink, and what the buoys forced before the first guess.
  pub readonly unguessed: Survey,
  // The ink and all the pencil, as one sheet.
  pub readonly survey: Survey,
}
  claim @inked.fog == @evidence.fog and @unguessed.fog == @evidence.fog
  claim @survey == Survey.of(@evidence.fog, @survey.sheet)
  // The pencil brings back no fog, and only marks squares that the ink left in doubt.
  claim carry.are_inside(@survey.board.possible, @inked.board.possible)
  claim every hour: Hour {
    every square: Square {
      @inked.board.open(hour).has(square)
        or @survey.sheet.ink(hour, square) == @inked.sheet.ink(hour, square)
    }
  }
  // The pencil takes nothing for granted but the ink and the guesses.
  claim every voyage: Voyage {
    if @evidence.allows(voyage) and @inked.sheet.is_right(voyage) {
      @unguessed.sheet.is_right(voyage)
        and if @guesses.all(it => it.is_true_of(voyage)) { @survey.sheet.is_right(voyage) }
    }
  }

pub fn Overlay.of(evidence: Evidence, ink: Sheet, steps: [Step]) -> Overlay {
  claim result.evidence == evidence and result.inked.sheet == ink and result.steps == steps

  // With no pencil, the charts show just what they would without it.
  claim if steps.is_empty() { result.survey == result.inked }

  inked = Survey.of(evidence.fog, ink)
  var overlay = Overlay { evidence, steps: [], guesses: [], inked, unguessed: inked, survey: inked }
  for at, step in steps {
    invariant overlay.steps == steps[..at]

    overlay.add(step)
  }

  overlay
}

// A step only marks squares that are still in doubt.
fn Overlay.add(edit self, step: Step) {
  claim @evidence == old @evidence and @inked == old @inked and @steps == old @steps + [step]

  @steps.push(step)
  match step {
    :guess(hour, squares, mark) => {
      open = @survey.board.open(hour)
      fresh = squares.filter(square => open.has(square))
      guesses = fresh.map(square => Guess { hour, square, mark })
      more = with_more(@survey, hour, area_of(fresh), mark)
      prove every voyage: Voyage {
        if @survey.sheet.is_right(voyage) and guesses.all(it => it.is_true_of(voyage)) {
          more.sheet.is_right(voyage)
        }
      } by {
        prove every square in fresh { voyage.fleets[hour].has(square) == (mark == :boat) }
        prove every at: Hour { more.sheet.mistakes(at, voyage).is_empty() }
      }

      @guesses += guesses
      @survey = more
    }
    :buoy(report) => if forced_by(report, @survey.board, @evidence) is some(forced) {
      (hour, squares) = (forced.hour(), forced.targets(forced.hour()))
      more = with_more(@survey, hour, squares, forced.mark())
      prove every voyage: Voyage {
        if @evidence.allows(voyage) and @survey.sheet.is_right(voyage) {
          more.sheet.is_right(voyage)
        }
      } by {
        prove may_be(voyage, @survey.board, @evidence)
        prove every at: Hour { more.sheet.mistakes(at, voyage).is_empty() }
      }

      @survey = more
      if @guesses.is_empty() { @unguessed = @survey }
    }
  }
}

fn with_more(survey: Survey, hour: Hour, squares: Area, mark: Mark?) -> Survey {
  proved require squares.is_inside(survey.board.open(hour))
  claim result == Survey.of(survey.fog, result.sheet)
  claim carry.are_inside(result.board.possible, survey.board.possible)
  claim every at: Hour {
    every square: Square {
      result.sheet.ink(at, square)
        == if at == hour and squares.has(square) {
          (mark == :cross, mark == :boat)
        } else {
          survey.sheet.ink(at, square)
        }
    }
  }

  proof marks_only_clear_fog(survey)
  var sheet = copy survey.sheet
  sheet.write(hour, squares, mark)
  more = Survey.of(survey.fog, sheet)

  // A chart with three boats has no square in doubt, so it can't get a fourth.
  prove every at: Hour { more.uncrossed[at].is_inside(survey.uncrossed[at]) } by {
    prove survey.board.possible[at].is_inside(survey.uncrossed[at])
    size_grows(survey.sheet.boats[at], sheet.boats[at])
  }

  proof carry.keeps_the_narrower_inside(more.uncrossed, survey.uncrossed)
  more
}

// Returns the squares that have a pencil mark.
pub fn Overlay.pencil_marks(self, hour: Hour) -> Area {
  @survey.sheet.marked(hour).minus(@inked.sheet.marked(hour))
}

// Returns the squares that have a pencil mark, or have cleared only because of one.
pub fn Overlay.pencilled(self, hour: Hour) -> Area {
  @inked.board.open(hour).minus(@survey.board.open(hour))
}

// A square that the ink has cleared keeps its reason, though the pencil may give it another.
pub fn Overlay.look(self, hour: Hour, square: Square) -> Look {
  spec possible = @survey.board.possible
  spec shown = @survey.look(hour, square)
  spec by_ink = @inked.look(hour, square)
  claim result == if by_ink is :no_way_in | :no_way_out | :spare { by_ink } else { shown }
  claim result == shown
    or (result is :no_way_in | :no_way_out | :spare and shown is :no_way_in | :no_way_out | :spare)

  // The reason is still true of the charts on show.
  claim if result == :spare { @survey.sheet.boats[hour].size() >= boat_count }
  claim if result == :no_way_in {
    hour > 0 and every from: Square { not (possible[hour - 1].has(from) and is_move(from, square)) }
  }

  claim if result == :no_way_out {
    hour < hour_count - 1
      and every to: Square { not (possible[hour + 1].has(to) and is_move(square, to)) }
  }

  // The pencil can't mark a square that the ink has cleared, or bring its fog back.
  prove if by_ink is :no_way_in | :no_way_out | :spare {
    not @inked.board.open(hour).has(square)
      and not possible[hour].has(square)
      and @survey.sheet.ink(hour, square) == (false, false)
  }

  prove every it: Square {
    if @inked.sheet.boats[hour].has(it) { @survey.sheet.boats[hour].has(it) }
  }

  proof size_grows(@inked.sheet.boats[hour], @survey.sheet.boats[hour])
  in_ink = @inked.look(hour, square)
  if in_ink is :no_way_in | :no_way_out | :spare { in_ink } else { @survey.look(hour, square) }
}

// Even where ink's reasons meet the pencil's, two squares never give each other as their reason.
pub proof fn reasons_are_not_circular(overlay: Overlay, hour: Hour, from: Square, to: Square) {
  require hour > 0 and is_move(from, to)
  claim not (overlay.look(hour - 1, from) == :no_way_out and overlay.look(hour, to) == :no_way_in)

  sheet.reasons_are_not_circular(overlay.inked, hour, from, to)
  sheet.reasons_are_not_circular(overlay.survey, hour, from, to)
}

// Returns the steps that are left if these squares are rubbed out. That takes the first step that
// marked any of them, and all the later ones, which may rest on it.
pub fn Overlay.steps_without(self, hour: Hour, squares: Area) -> List<Step> {
  if @pencil_marks(hour).within(squares).is_empty() { return @steps }
  var replayed = Overlay.of(@evidence, @inked.sheet, [])
  for at, step in @steps {
    replayed.add(step)
    if not replayed.pencil_marks(hour).within(squares).is_empty() { return @steps[..at] }
  }

  panic("some step made each pencil mark")
}

// Returns the steps after the player has put a mark on some squares, in place of any pencil that
// they had. With none, it rubs them out.
pub fn Overlay.steps_after(
  self,
  hour: Hour,
  squares: [Square],
  mark: Mark?,
  joins_last_step: Bool,
) -> List<Step> {
  var steps = @steps_without(hour, area_of(squares))
  guessed = mark else return steps
  if joins_last_step and edit steps.last() is some(:guess(_, dragged, _)) {
    dragged.extend(squares)
  } else {
    steps.push(:guess(hour, squares, guessed))
  }

  steps
}
