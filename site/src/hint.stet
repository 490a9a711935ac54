// Chooses what to tell a player who's stuck.
import ./board { Board }
import ./deduction { Clue, Deduction, deduce, may_be }
import ./evidence { Evidence, Report }
import ./grid { Area, Square, nowhere, only }
import ./puzzle { Puzzle }
import ./sheet { Mark, Sheet, Survey }
import ./solver { next_deduction }
import ./voyage { Hour, Voyage, hour_count }

pub type Hint = mistake(hour: Hour, square: Square) | step(Deduction)

// A wrong mark comes first, since nothing that's deduced from one can be trusted.
pub fn hint_for(puzzle: Puzzle, sheet: Sheet) -> Hint? {
  claim if result is some(:step(found)) { found.is_true_of(puzzle.answer) }
  claim if result is some(:mistake(hour, square)) {
    sheet.mistakes(hour, puzzle.answer).has(square)
  }

  claim (result is some(:mistake(_, _))) == not sheet.is_right(puzzle.answer)
  claim if result is some(:step(found)) {
    found.is_news_to(Survey.of(puzzle.evidence.fog, sheet).board)
  }

  for hour in 0..hour_count {
    if sheet.mistakes(hour, puzzle.answer).first() is some(square) { return :mistake(hour, square) }
  }

  :step(try next_deduction(Survey.of(puzzle.evidence.fog, sheet).board, puzzle.evidence))
}

// Returns the step that a report forces by itself.
pub fn forced_by(report: Report, board: Board, evidence: Evidence) -> Hint? {
  claim every voyage: Voyage {
    if may_be(voyage, board, evidence) and result is some(given) {
      given is :step(found) and found.is_true_of(voyage)
    }
  }

  forced = deduce(board, evidence, report.hour, :clear(:report(report), []))
    else deduce(board, evidence, report.hour, :fill(:report(report)))
  :step(try forced)
}

// Returns what the hint says to put on its targets. A wrong mark is rubbed out.
pub fn Hint.mark(self) -> Mark? {
  match self {
    :mistake(_, _) => none
    :step(found) => if found.argument is :fill(_) { :boat } else { :cross }
  }
}

// Taking a true step puts a boat only where there was one, and a cross only where there wasn't.
pub proof fn steps_are_marked_rightly(
  found: Deduction,
  voyage: Voyage,
  hour: Hour,
  square: Square,
) {
  require found.is_true_of(voyage) and Hint.step(found).targets(hour).has(square)
  claim Hint.step(found).mark()
    == if voyage.fleets[hour].has(square) { Mark.boat } else { Mark.cross }
}

pub fn Hint.hour(self) -> Hour {
  match self {
    :mistake(hour, _) => hour
    :step(found) => found.hour
  }
}

// Returns the squares of one chart that the hint says to change.
pub fn Hint.targets(self, hour: Hour) -> Area {
  claim every square: Square {
    result.has(square) == match self {
      :mistake(at, wrong) => at == hour and wrong == square
      :step(found) => found.hour == hour and found.squares.has(square)
    }
  }

  if hour != @hour() { return nowhere }
  match self {
    :mistake(_, square) => only(square)
    :step(found) => found.squares
  }
}

fn Hint.clues(self) -> List<Clue> {
  match self {
    :mistake(_, _) => []
    :step(found) => match found.argument {
      :fill(clue) => [clue]
      :clear(limit, others) => [limit] + others
    }
  }
}

pub fn Hint.cites(self, report: Report) -> Bool { @clues().has(:report(report)) }

// Returns the other squares of one chart that the argument is about.
pub fn Hint.grounds(self, hour: Hour, board: Board) -> Area {
  var squares = nowhere
  for clue in @clues() {
    if clue is :boat(seen, square) and seen == hour { squares = squares.plus(only(square)) }
    if hour == @hour() and clue != :whole_chart {
      squares = squares.plus(clue.need(hour, board).squares)
    }
  }

  squares.minus(@targets(hour))
}
