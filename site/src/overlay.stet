// The pencil, laid over the ink. Only the player's steps are kept, and a buoy's marks are worked
// out again from them, so no mark can outlast what it rests on. Nothing here is given the answer.
import json { Json }
import ./evidence { Evidence, Report }
import ./grid { Area, Square, area_of }
import ./hint { forced_by }
import ./sheet { Look, Mark, Sheet, Survey }
import ./voyage { Hour, Voyage }

// A click or a key guesses at one square, and a drag at several.
pub type Step = guess(hour: Hour, squares: List<Square>, mark: Mark) | buoy(Report)
pub Step is Json

pub data Guess { hour: Hour, square: Square, mark: Mark }

pub spec fn Guess.is_true_of(self, voyage: Voyage) -> Bool {
  voyage.fleets[@hour].has(@square) == (@mark == :boat)
}

pub type Overlay {
  pub readonly evidence: Evidence,
  pub readonly steps: List<Step>,
  pub readonly guesses: List<Guess>,
  // The ink by itself.
  pub readonly inked: Survey,
  // The ink, and what the buoys forced before the first guess.
  pub readonly unguessed: Survey,
  // The ink and all the pencil, as one sheet.
  pub readonly survey: Survey,
}
  claim @inked.fog == @evidence.fog and @unguessed.fog == @evidence.fog
  claim @survey.fog == @evidence.fog
  // The pencil covers no ink.
  claim every hour: Hour {
    every square: Square {
      if @inked.sheet.mark_at(hour, square) is not none {
        @survey.sheet.ink(hour, square) == @inked.sheet.ink(hour, square)
      }
    }
  }
  // The pencil takes nothing for granted but the ink and the guesses.
  claim every voyage: Voyage {
    if @evidence.allows(voyage) and @inked.sheet.is_right(voyage) {
      @unguessed.sheet.is_right(voyage)
        and if @guesses.all(it => it.is_true_of(voyage)) { @survey.sheet.is_right(voyage) }
    }
  }

pub fn Overlay.of(evidence: Evidence, ink: Sheet, steps: [Step]) -> Overlay {
  claim result.evidence == evidence and result.inked.sheet == ink and result.steps == steps

  // With no pencil, the charts show just what they would without it.
  claim if steps.is_empty() { result.survey == result.inked }

  inked = Survey.of(evidence.fog, ink)
  var overlay = Overlay { evidence, steps: [], guesses: [], inked, unguessed: inked, survey: inked }
  for step in steps { overlay.add(step) }
  overlay
}

// A step only marks squares that are still in doubt.
fn Overlay.add(edit self, step: Step) {
  var sheet = copy @survey.sheet
  match step {
    :guess(hour, squares, mark) => {
      open = @survey.board.open(hour)
      fresh = squares.filter(square => open.has(square))
      sheet.write(hour, area_of(fresh), mark)
      @guesses += fresh.map(square => Guess { hour, square, mark })
    }
    :buoy(report) => if forced_by(report, @survey.board, @evidence) is some(forced) {
      sheet.write(forced.hour(), forced.targets(forced.hour()), forced.mark())
    }
  }

  @steps.push(step)
  @survey = Survey.of(@evidence.fog, sheet)
  if @guesses.is_empty() { @unguessed = @survey }
}

// Returns the squares that have a pencil mark.
pub fn Overlay.pencil_marks(self, hour: Hour) -> Area {
  @survey.sheet.marked(hour).minus(@inked.sheet.marked(hour))
}

// Returns the squares that have a pencil mark, or have cleared only because of one.
pub fn Overlay.pencilled(self, hour: Hour) -> Area {
  @inked.board.open(hour).minus(@survey.board.open(hour))
}

// A square that the ink has cleared keeps its reason, though the pencil may give it another.
pub fn Overlay.look(self, hour: Hour, square: Square) -> Look {
  in_ink = @inked.look(hour, square)
  if in_ink is :no_way_in | :no_way_out | :spare { in_ink } else { @survey.look(hour, square) }
}

// Returns the steps that are left if these squares are rubbed out. That takes the first step that
// marked any of them, and all the later ones, which may rest on it.
pub fn Overlay.steps_without(self, hour: Hour, squares: Area) -> List<Step> {
  if @pencil_marks(hour).within(squares).is_empty() { return @steps }
  var replayed = Overlay.of(@evidence, @inked.sheet, [])
  for at, step in @steps {
    replayed.add(step)
    if not replayed.pencil_marks(hour).within(squares).is_empty() { return @steps[..at] }
  }

  panic("some step made each pencil mark")
}

// Returns the steps after the player has put a mark on some squares, in place of any pencil that
// they had. With none, it rubs them out.
pub fn Overlay.steps_after(
  self,
  hour: Hour,
  squares: [Square],
  mark: Mark?,
  joins_last_step: Bool,
) -> List<Step> {
  var steps = @steps_without(hour, area_of(squares))
  guessed = mark else return steps
  if joins_last_step and edit steps.last() is some(:guess(_, dragged, _)) {
    dragged.extend(squares)
  } else {
    steps.push(:guess(hour, squares, guessed))
  }

  steps
}
