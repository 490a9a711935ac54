// The pencil, laid over the ink. Only the player's steps are kept, and every mark that isn't a
// guess is worked out again from them, so none can outlast what it rests on. Nothing here is given
// the answer.
import json { Json }
import ./carry
import ./deduction { may_be }
import ./evidence { Evidence, Report }
import ./grid { Area, Square, area_of, is_move, only, size_grows }
import ./hint { forced_by }
import ./sheet { Look, Mark, Sheet, Survey, marks_only_clear_fog }
import ./trouble { no_warning_over_right_marks, trouble_to_tell }
import ./voyage { Hour, Voyage, boat_count, hour_count }

// A click or a key guesses at one square, and a drag at several.
pub type Step =
  | guess(hour: Hour, squares: List<Square>, mark: Mark)
  | buoy(Report)
  // Pencil the opposite keeps what it rubbed out, since that's the reason for its mark.
  | opposite(trial: List<TrialStep>)

pub Step is Json

// A trial is a guess, and the steps that led from it to a warning. A trial inside it runs from its
// own guess to an `opposite`. They aren't nested, since JSON can only be read to a certain depth.
pub type TrialStep = guess(Guess) | buoy(Report) | opposite
pub TrialStep is Json

pub data Guess is Json { hour: Hour, square: Square, mark: Mark }

pub spec fn Guess.is_true_of(self, voyage: Voyage) -> Bool {
  voyage.fleets[@hour].has(@square) == (@mark == :boat)
}

pub type Overlay {
  pub readonly evidence: Evidence,
  pub readonly steps: List<Step>,
  pub readonly guesses: List<Guess>,
  // The ink by itself.
  pub readonly inked: Survey,
  // The ink, and what the buoys forced before the first guess.
  pub readonly unguessed: Survey,
  // The ink and all the pencil, as one sheet.
  pub readonly survey: Survey,
}
  claim @inked.fog == @evidence.fog and @unguessed.fog == @evidence.fog
  claim @survey == Survey.of(@evidence.fog, @survey.sheet)
  claim if @guesses.is_empty() { @unguessed == @survey }
  // The pencil brings back no fog, and only marks squares that the ink left in doubt.
  claim carry.are_inside(@survey.board.possible, @inked.board.possible)
  claim every hour: Hour {
    every square: Square {
      @inked.board.open(hour).has(square)
        or @survey.sheet.ink(hour, square) == @inked.sheet.ink(hour, square)
    }
  }
  // The pencil takes nothing for granted but the ink and the guesses.
  claim every voyage: Voyage {
    if @evidence.allows(voyage) and @inked.sheet.is_right(voyage) {
      @unguessed.sheet.is_right(voyage)
        and if @guesses.all(it => it.is_true_of(voyage)) { @survey.sheet.is_right(voyage) }
    }
  }

pub fn Overlay.of(evidence: Evidence, ink: Sheet, steps: [Step]) -> Overlay {
  claim result.evidence == evidence and result.inked.sheet == ink and result.steps == steps

  // With no pencil, the charts show just what they would without it.
  claim if steps.is_empty() { result.survey == result.inked }

  inked = Survey.of(evidence.fog, ink)
  var overlay = Overlay { evidence, steps: [], guesses: [], inked, unguessed: inked, survey: inked }
  for at, step in steps {
    invariant overlay.steps == steps[..at]

    overlay.add(step)
  }

  overlay
}

// A step only marks squares that are still in doubt.
fn Overlay.add(edit self, step: Step) {
  claim @evidence == old @evidence and @inked == old @inked and @steps == old @steps + [step]

  @steps.push(step)
  match step {
    :guess(hour, squares, mark) => @suppose(hour, squares, mark)
    :buoy(report) => @follow(report)
    :opposite(trial) => @learn_from(@after_trial(trial))
  }
}

fn Overlay.suppose(edit self, hour: Hour, squares: [Square], mark: Mark) {
  claim @evidence == old @evidence and @inked == old @inked and @steps == old @steps

  open = @survey.board.open(hour)
  fresh = squares.filter(square => open.has(square))
  if fresh.is_empty() { return }
  guesses = fresh.map(square => Guess { hour, square, mark })
  more = with_more(@survey, hour, area_of(fresh), mark)
  prove every voyage: Voyage {
    if @survey.sheet.is_right(voyage) and guesses.all(it => it.is_true_of(voyage)) {
      more.sheet.is_right(voyage)
    }
  } by {
    prove every square in fresh { voyage.fleets[hour].has(square) == (mark == :boat) }
    prove every at: Hour { more.sheet.mistakes(at, voyage).is_empty() }
  }

  @guesses += guesses
  @survey = more
}

fn Overlay.follow(edit self, report: Report) {
  claim @evidence == old @evidence and @inked == old @inked and @steps == old @steps

  forced = forced_by(report, @survey.board, @evidence) else return
  (hour, squares) = (forced.hour(), forced.targets(forced.hour()))
  more = with_more(@survey, hour, squares, forced.mark())
  prove every voyage: Voyage {
    if @evidence.allows(voyage) and @survey.sheet.is_right(voyage) { more.sheet.is_right(voyage) }
  } by {
    prove may_be(voyage, @survey.board, @evidence)
    prove every at: Hour { more.sheet.mistakes(at, voyage).is_empty() }
  }

  @survey = more
  if @guesses.is_empty() { @unguessed = @survey }
}

// Returns a copy of the pencil on which a trial has been played out.
fn Overlay.after_trial(self, trial: [TrialStep]) -> Overlay {
  claim result.evidence == @evidence and result.inked == @inked

  var tried = Overlay { ..self, steps: [] }, before_guesses = List<Overlay>()
  for step in trial {
    invariant tried.evidence == @evidence and tried.inked == @inked
    invariant every it in before_guesses { it.evidence == @evidence and it.inked == @inked }

    match step {
      :guess(guess) => {
        before_guesses.push(tried)
        tried.suppose(guess.hour, [guess.square], guess.mark)
      }
      :buoy(report) => tried.follow(report)
      :opposite => if before_guesses.pop() is some(before) {
        inner = replace(edit tried, before)
        tried.learn_from(inner)
      }
    }
  }

  tried
}

// If one more guess has led to a warning, this marks its opposite. It may not have, if another tab
// has changed the steps before it.
fn Overlay.learn_from(edit self, tried: Overlay) {
  proved require tried.evidence == @evidence and tried.inked == @inked
  claim @evidence == old @evidence and @inked == old @inked and @steps == old @steps

  // The mark isn't a guess.
  claim @guesses == old @guesses

  guess = tried.guesses.last() else return
  if tried.guesses != @guesses + [guess] { return }
  if trouble_to_tell(tried.survey, @evidence) is none { return }
  square = only(guess.square).within(@survey.board.open(guess.hour))
  more = with_more(@survey, guess.hour, square, guess.mark.opposite())
  prove every voyage: Voyage {
    if @evidence.allows(voyage)
        and @inked.sheet.is_right(voyage)
        and @guesses.all(it => it.is_true_of(voyage)) {
      more.sheet.is_right(voyage)
    }
  } by {
    // If this guess were true as well, there would have been no warning.
    no_warning_over_right_marks(tried.survey, @evidence, voyage)
    if @evidence.allows(voyage)
        and @inked.sheet.is_right(voyage)
        and @guesses.all(it => it.is_true_of(voyage)) {
      prove not tried.guesses.all(it => it.is_true_of(voyage))
      prove not guess.is_true_of(voyage)
      prove @survey.sheet.is_right(voyage)
      prove every at: Hour { more.sheet.mistakes(at, voyage).is_empty() }
    }
  }

  @survey = more
  if @guesses.is_empty() { @unguessed = @survey }
}

fn with_more(survey: Survey, hour: Hour, squares: Area, mark: Mark?) -> Survey {
  proved require squares.is_inside(survey.board.open(hour))
  claim result == Survey.of(survey.fog, result.sheet)
  claim carry.are_inside(result.board.possible, survey.board.possible)
  claim every at: Hour {
    every square: Square {
      result.sheet.ink(at, square)
        == if at == hour and squares.has(square) {
          (mark == :cross, mark == :boat)
        } else {
          survey.sheet.ink(at, square)
        }
    }
  }

  proof marks_only_clear_fog(survey)
  var sheet = copy survey.sheet
  sheet.write(hour, squares, mark)
  more = Survey.of(survey.fog, sheet)

  // A chart with three boats has no square in doubt, so it can't get a fourth.
  prove every at: Hour { more.uncrossed[at].is_inside(survey.uncrossed[at]) } by {
    prove survey.board.possible[at].is_inside(survey.uncrossed[at])
    size_grows(survey.sheet.boats[at], sheet.boats[at])
  }

  proof carry.keeps_the_narrower_inside(more.uncrossed, survey.uncrossed)
  more
}

// Returns the squares that have a pencil mark.
pub fn Overlay.pencil_marks(self, hour: Hour) -> Area {
  @survey.sheet.marked(hour).minus(@inked.sheet.marked(hour))
}

// Returns the squares that have a pencil mark, or have cleared only because of one.
pub fn Overlay.pencilled(self, hour: Hour) -> Area {
  @inked.board.open(hour).minus(@survey.board.open(hour))
}

// A square that the ink has cleared keeps its reason, though the pencil may give it another.
pub fn Overlay.look(self, hour: Hour, square: Square) -> Look {
  spec possible = @survey.board.possible
  spec shown = @survey.look(hour, square)
  claim result
    == if @inked.look(hour, square).is_cleared() { @inked.look(hour, square) } else { shown }
  claim result == shown or (result.is_cleared() and shown.is_cleared())

  // The reason is still true of the charts on show.
  claim if result == :spare { @survey.sheet.boats[hour].size() >= boat_count }
  claim if result == :no_way_in {
    hour > 0 and every from: Square { not (possible[hour - 1].has(from) and is_move(from, square)) }
  }

  claim if result == :no_way_out {
    hour < hour_count - 1
      and every to: Square { not (possible[hour + 1].has(to) and is_move(square, to)) }
  }

  by_ink = @inked.look(hour, square)

  // The pencil can't mark a square that the ink has cleared, or bring its fog back.
  prove if by_ink.is_cleared() {
    not @inked.board.open(hour).has(square)
      and not possible[hour].has(square)
      and @survey.sheet.ink(hour, square) == (false, false)
  }

  prove every it: Square {
    if @inked.sheet.boats[hour].has(it) { @survey.sheet.boats[hour].has(it) }
  }

  proof size_grows(@inked.sheet.boats[hour], @survey.sheet.boats[hour])
  if by_ink.is_cleared() { by_ink } else { @survey.look(hour, square) }
}

// Even where ink's reasons meet the pencil's, two squares never give each other as their reason.
pub proof fn reasons_are_not_circular(overlay: Overlay, hour: Hour, from: Square, to: Square) {
  require hour > 0 and is_move(from, to)
  claim not (overlay.look(hour - 1, from) == :no_way_out and overlay.look(hour, to) == :no_way_in)

  sheet.reasons_are_not_circular(overlay.inked, hour, from, to)
  sheet.reasons_are_not_circular(overlay.survey, hour, from, to)
}

// Returns the steps that are left if these squares are rubbed out. That takes the first step that
// marked any of them, and all the later ones, which may rest on it.
pub fn Overlay.steps_without(self, hour: Hour, squares: Area) -> List<Step> {
  if @pencil_marks(hour).within(squares).is_empty() { return @steps }
  var replayed = Overlay.of(@evidence, @inked.sheet, [])
  for at, step in @steps {
    replayed.add(step)
    if not replayed.pencil_marks(hour).within(squares).is_empty() { return @steps[..at] }
  }

  panic("some step made each pencil mark")
}

// Returns the steps after the player has put a mark on some squares, in place of any pencil that
// they had. With none, it rubs them out.
pub fn Overlay.steps_after(
  self,
  hour: Hour,
  squares: [Square],
  mark: Mark?,
  joins_last_step: Bool,
) -> List<Step> {
  var steps = @steps_without(hour, area_of(squares))
  guessed = mark else return steps
  if joins_last_step and edit steps.last() is some(:guess(_, dragged, _)) {
    dragged.extend(squares)
  } else {
    steps.push(:guess(hour, squares, guessed))
  }

  steps
}

// Returns the steps after Pencil the opposite, which turns the last guess and all that came after
// it into a trial.
pub fn Overlay.steps_with_opposite(self) -> List<Step> {
  require not @guesses.is_empty()

  last = @guesses[@guesses.size - 1]
  var steps = @steps_without(last.hour, only(last.square)), trial: List<TrialStep> = [:guess(last)]
  :guess(hour, dragged, mark) = @steps[steps.size] else panic("a guess's step marked its square")
  for step in @steps[steps.size + 1..] {
    match step {
      :guess(_, _, _) => {}  // It comes after the last guess, so it marked nothing.
      :buoy(report) => trial.push(:buoy(report))
      :opposite(inner) => trial += inner + [:opposite]
    }
  }

  // The earlier squares of a drag stay, since the warning may rest on them too.
  earlier = dragged[..dragged.find(last.square) else panic("the step names its guess")]
  if not earlier.is_empty() { steps.push(:guess(hour, earlier, mark)) }
  steps.push(:opposite(trial))
  steps
}
