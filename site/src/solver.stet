// Looks for the next deduction, as a patient clerk would. It never guesses.
import ./board { Board }
import ./deduction { Argument, Clue, Deduction, deduce, may_be }
import ./evidence { Evidence }
import ./voyage { Hour, Voyage, hour_count }

// From the plainest to the hardest: using one clue, weighing one against another, and adding
// several up to account for all the boats.
pub type Technique = counting | comparing | accounting

pub fn technique_of(hour: Hour, argument: Argument) -> Technique {
  match argument {
    :fill(:report(report)) if report.hour != hour => :comparing
    :fill(_) => :counting
    :clear(_, []) => :counting
    :clear(_, [_]) => :comparing
    :clear(_, _) => :accounting
  }
}

// Returns the clues that bear on a chart and still have open squares, with the most direct first.
fn clues_for(board: Board, evidence: Evidence, hour: Hour) -> List<Clue> {
  var clues = evidence.reports.filter(it => it.hour == hour).map(it => Clue.report(it))
  clues.push(:whole_chart)
  for beside in 0..hour_count {
    if (beside - hour).abs() != 1 { continue }
    for square in board.certain[beside].squares() { clues.push(:boat(beside, square)) }
  }

  clues += evidence.reports.filter(it => (it.hour - hour).abs() == 1).map(it => Clue.report(it))
  clues.filter(clue => not clue.need(hour, board).squares.is_empty())
}

// Proposes arguments to try. They needn't be sound, since `deduce` judges each one.
fn arguments(board: Board, evidence: Evidence, hour: Hour, technique: Technique) -> List<Argument> {
  clues = clues_for(board, evidence, hour)
  limits = clues.filter(clue => clue.is_exact_at(hour))
  needy = clues.filter(clue => clue.need(hour, board).boats > 0)
  fills = needy.map(clue => Argument.fill(clue)).filter(it => technique_of(hour, it) == technique)
  clears = match technique {
    :counting => limits.map(limit => Argument.clear(limit, []))
    :comparing => limits.flat_map(limit => needy.map(other => Argument.clear(limit, [other])))
    :accounting => groups_of(needy).map(others => Argument.clear(:whole_chart, others))
  }

  fills + clears
}

// Returns each two of the clues, and then each three. With three boats, more would be no use.
fn groups_of(clues: [Clue]) -> List<List<Clue>> {
  var pairs = List<List<Clue>>(), triples = List<List<Clue>>()
  for at, first in clues {
    for next in at + 1..clues.size {
      pairs.push([first, clues[next]])
      for third in clues[next + 1..] { triples.push([first, clues[next], third]) }
    }
  }

  pairs + triples
}

// Returns a deduction by the plainest technique that gives one.
pub fn next_deduction(board: Board, evidence: Evidence) -> Deduction? {
  claim every voyage: Voyage {
    if may_be(voyage, board, evidence) and result is some(found) { found.is_true_of(voyage) }
  }

  claim if result is some(found) { found.is_news_to(board) }

  for technique in Technique.all {
    for hour in 0..hour_count {
      for argument in take arguments(board, evidence, hour, technique) {
        if deduce(board, evidence, hour, argument) is some(found) { return found }
      }
    }
  }

  none
}

// How far deduction gets, and the hardest technique that it couldn't do without.
pub data Working { board: Board, hardest: Technique }

pub fn work_out(evidence: Evidence) -> Working {
  claim every voyage: Voyage {
    if evidence.allows(voyage) { result.board.admits(voyage) }
  }

  var board = Board.of(evidence.fog), hardest = Technique.counting
  while not board.is_settled() {
    // No step rules out a voyage that fits, so a settled board shows that only one does.
    invariant every voyage: Voyage {
      if evidence.allows(voyage) { board.admits(voyage) }
    }

    found = next_deduction(board, evidence) else break
    technique = technique_of(found.hour, found.argument)
    if Int(technique) > Int(hardest) { hardest = technique }
    board = found.applied_to(board)
  }

  Working { board, hardest }
}
