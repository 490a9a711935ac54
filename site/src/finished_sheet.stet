// A player who gets every chart down to three squares is never left without an answer. This file
// has only proofs.
import ./board { Board, boats_fill_squares, boats_take_three_squares, three_squares_are_full }
import ./evidence { Evidence, Report }
import ./grid { Square }
import ./overlay { Overlay }
import ./passage { any_order_will_do, has_passage }
import ./puzzle { Puzzle }
import ./sheet { Survey }
import ./supposition { finding_of, ink_after }
import ./tracks { has_same_tracks }
import ./trouble { Trouble }
import ./voyage {
  Charts, Fleet, Hour, Voyage, are_apart, boat_count, can_follow, can_sail_to, hour_count, is_in,
}

spec fn shows_no_trouble(board: Board, evidence: Evidence) -> Bool {
  every trouble: Trouble { not trouble.is_on(board, evidence) }
}

// When the notes say that the pencil all fits, Ink it is offered, and it lifts the fog.
pub proof fn pencil_that_fits_solves_the_night(puzzle: Puzzle, overlay: Overlay) {
  require overlay.evidence == puzzle.evidence and finding_of(overlay) == :all_fits
  claim ink_after(:ink_it, overlay) is some(ink)
    and Survey.of(puzzle.evidence.fog, ink).is_solved(puzzle.answer)

  a_finished_sheet_gets_a_verdict(puzzle, overlay.survey)
}

// Either the fog lifts, or there's a warning. If nothing is wrong on the charts, a voyage runs over
// their squares and fits every report, and the puzzle has only one such voyage.
pub proof fn a_finished_sheet_gets_a_verdict(puzzle: Puzzle, survey: Survey) {
  require survey.fog == puzzle.evidence.fog and survey.board.is_settled()
  claim survey.is_solved(puzzle.answer) or not shows_no_trouble(survey.board, puzzle.evidence)

  spec (board, evidence) = (survey.board, puzzle.evidence)
  if shows_no_trouble(board, evidence) {
    prove every hour in 0..hour_count - 1 {
      has_passage(board.possible[hour], board.possible[hour + 1])
    } by {
      prove not Trouble.no_passage(hour).is_on(board, evidence)
    }

    passages_join_up(board.possible, hour_count - 1)
    prove every fleets: [Fleet; hour_count] {
      if sails_until(fleets, board.possible, hour_count - 1) { survey.is_solved(puzzle.answer) }
    } by {
      if sails_until(fleets, board.possible, hour_count - 1) {
        if Voyage.of(fleets) is some(sailed) { only_the_answer_is_quiet(puzzle, survey, sailed) }
      }
    }
  }
}

proof fn only_the_answer_is_quiet(puzzle: Puzzle, survey: Survey, sailed: Voyage) {
  require survey.fog == puzzle.evidence.fog and survey.board.is_settled()
  require shows_no_trouble(survey.board, puzzle.evidence) and sailed.stays_in(survey.board.possible)
  claim survey.is_solved(puzzle.answer)

  spec (board, evidence) = (survey.board, puzzle.evidence)
  prove every hour: Hour {
    board.possible[hour] == sailed.boats_at(hour)
      and board.certain[hour].is_inside(board.possible[hour])
  } by {
    three_squares_are_full(sailed.fleets[hour], board.possible[hour])
    prove every square: Square {
      if board.certain[hour].has(square) { board.possible[hour].has(square) }
    } by {
      prove not Trouble.stranded(hour, square).is_on(board, evidence)
    }
  }

  prove every report in evidence.reports { report.is_true_of(sailed) } by {
    quiet_buoy_is_right(board, evidence, report, sailed)
  }

  sheet.marks_only_clear_fog(survey)
  prove sailed.stays_in(evidence.fog)
  prove evidence.allows(sailed)
  prove has_same_tracks(sailed, puzzle.answer)
  prove every hour: Hour { sailed.boats_at(hour) == puzzle.answer.boats_at(hour) } by {
    same_tracks_same_squares(sailed, puzzle.answer, hour)
  }

  prove every hour: Hour { survey.sheet.mistakes(hour, puzzle.answer).is_empty() } by {
    prove board.possible[hour] == puzzle.answer.boats_at(hour)
  }
}

proof fn same_tracks_same_squares(one: Voyage, other: Voyage, hour: Hour) {
  require has_same_tracks(one, other)
  claim one.boats_at(hour) == other.boats_at(hour)

  prove every boat in 0..boat_count {
    any twin in 0..boat_count { one.fleets[hour][boat] == other.fleets[hour][twin] }
  }

  boats_take_three_squares(other, hour)
  three_squares_are_full(one.fleets[hour], other.boats_at(hour))
}

proof fn quiet_buoy_is_right(board: Board, evidence: Evidence, report: Report, sailed: Voyage) {
  require shows_no_trouble(board, evidence) and evidence.reports.has(report)
  require board.possible[report.hour] == sailed.boats_at(report.hour) and board.is_settled()
  claim report.is_true_of(sailed)

  prove not Trouble.crowded_buoy(report).is_on(board, evidence)
  prove not Trouble.starved_buoy(report).is_on(board, evidence)
  prove not Trouble.hemmed_buoy(report).is_on(board, evidence)

  boats_fill_squares(
    sailed.fleets[report.hour],
    report.buoy.squares().within(board.possible[report.hour]),
  )
}

// Whether the boats keep the rules of the sea, and stay on the charts, up to this hour.
spec fn sails_until(fleets: [Fleet; hour_count], charts: Charts, until: Hour) -> Bool {
  (every hour in 0..=until {
    are_apart(fleets[hour]) and is_in(fleets[hour], charts[hour])
  }) and every hour in 1..=until { can_follow(fleets[hour - 1], fleets[hour]) }
}

// Where every chart has three squares, the passages from each to the next make a whole voyage.
proof fn passages_join_up(charts: Charts, until: Hour) {
  require every hour in 0..hour_count { charts[hour].size() == boat_count }
  require every hour in 0..hour_count - 1 { has_passage(charts[hour], charts[hour + 1]) }
  claim any fleets: [Fleet; hour_count] { sails_until(fleets, charts, until) }

  if until == 0 {
    prove every start: Fleet {
      if are_apart(start) and is_in(start, charts[0]) {
        sails_until([start, start, start, start, start, start], charts, 0)
      }
    }
  } else {
    passages_join_up(charts, until - 1)
    prove every fleets: [Fleet; hour_count] {
      if sails_until(fleets, charts, until - 1) {
        any longer: [Fleet; hour_count] { sails_until(longer, charts, until) }
      }
    } by {
      if sails_until(fleets, charts, until - 1) { sail_on(fleets, charts, until) }
    }
  }
}

proof fn sail_on(fleets: [Fleet; hour_count], charts: Charts, until: Hour) {
  require until > 0 and sails_until(fleets, charts, until - 1)
  require charts[until - 1].size() == boat_count and has_passage(charts[until - 1], charts[until])
  claim any longer: [Fleet; hour_count] { sails_until(longer, charts, until) }

  spec (last, now, next) = (fleets[until - 1], charts[until - 1], charts[until])
  prove every before: Fleet {
    every after: Fleet {
      if are_apart(before) and is_in(before, now) and can_sail_to(before, after, next) {
        sails_until(
          with_hour(fleets, until, passage.moved_alike(before, after, last)),
          charts,
          until,
        )
      }
    }
  } by {
    if are_apart(before) and is_in(before, now) and can_sail_to(before, after, next) {
      three_squares_are_full(before, now)
      any_order_will_do(before, after, last, next)
    }
  }
}

spec fn with_hour(fleets: [Fleet; hour_count], at: Hour, fleet: Fleet) -> [Fleet; hour_count] {
  claim every hour: Hour {
    result[hour] == if hour == at { fleet } else { fleets[hour] }
  }

  [
    if at == 0 { fleet } else { fleets[0] },
    if at == 1 { fleet } else { fleets[1] },
    if at == 2 { fleet } else { fleets[2] },
    if at == 3 { fleet } else { fleets[3] },
    if at == 4 { fleet } else { fleets[4] },
    if at == 5 { fleet } else { fleets[5] },
  ]
}
