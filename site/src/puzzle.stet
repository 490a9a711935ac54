// A puzzle that keeps the brief's promises. The only way to make one is to pass the checks here.
import ./board { settled_is_exact }
import ./evidence { Evidence, Report }
import ./fog { splits_and_rejoins }
import ./solver { Technique, work_out }
import ./tracks { has_same_tracks, joins_up_one_way, squares_fix_tracks }
import ./voyage { Voyage, hour_count }

pub type Puzzle {
  pub readonly evidence: Evidence,
  pub readonly answer: Voyage,
  // For each report, a voyage that only that report rules out.
  pub readonly rivals: List<Voyage>,
  pub readonly hardest: Technique,
}
  // The boats never left the fog, and every report is true.
  claim @evidence.allows(@answer)
  // No other tracks fit the evidence.
  claim every other: Voyage {
    if @evidence.allows(other) { has_same_tracks(other, @answer) }
  }
  // Deduction settles every chart, and the fog parts and closes up again.
  claim work_out(@evidence).board.is_settled() and splits_and_rejoins(@evidence.fog)
  // Every report is needed.
  claim @rivals.size == @evidence.reports.size
  claim every at, rival in @rivals { breaks_only(rival, @evidence, at) }

// Whether a voyage stays in the fog, and matches every report except the one at this position.
fn breaks_only(rival: Voyage, evidence: Evidence, lost: Int) -> Bool {
  rival.stays_in(evidence.fog)
    and every at, report in evidence.reports { report.is_true_of(rival) == (at != lost) }
}

pub fn Puzzle.checked(
  take evidence: Evidence,
  answer: Voyage,
  take rivals: List<Voyage>,
) -> Puzzle? {
  claim if result is some(puzzle) { puzzle.evidence == evidence }

  are_all_needed = rivals.size == evidence.reports.size
    and every at, rival in rivals { breaks_only(rival, evidence, at) }
  if not are_all_needed or not evidence.allows(answer) { return none }
  if not splits_and_rejoins(evidence.fog) or not joins_up_one_way(answer) { return none }
  working = work_out(evidence)
  if not working.board.is_settled() { return none }

  prove every other: Voyage {
    if evidence.allows(other) { has_same_tracks(other, answer) }
  } by {
    prove every hour in 0..hour_count { other.boats_at(hour) == answer.boats_at(hour) } by {
      // Both voyages are on the squares of the settled board.
      settled_is_exact(working.board, other, hour)
      settled_is_exact(working.board, answer, hour)
    }

    squares_fix_tracks(other, answer)
  }

  Puzzle { evidence, answer, rivals, hardest: working.hardest }
}

// Returns the rival of one of this puzzle's reports, or else the answer.
pub fn Puzzle.voyage_without(self, lost: Report?) -> Voyage {
  claim if lost is none { result == @answer }

  // The tracks that a buoy shows fit the fog and every other report, and don't fit its own.
  claim result.stays_in(@evidence.fog)
  claim every report in @evidence.reports { report.is_true_of(result) == (lost != report) }

  at = @evidence.reports.find_where(report => lost == report) else return @answer
  @rivals[at]
}

// A chart draws one report for each buoy. That hides none, since no buoy reports twice in an hour.
pub proof fn every_report_is_found(puzzle: Puzzle, report: Report) {
  require puzzle.evidence.reports.has(report)
  claim puzzle.evidence.report_from(report.buoy, report.hour) == report
}
