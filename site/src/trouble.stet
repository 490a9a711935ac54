// Finds the contradictions that the charts plainly show. It never looks at the answer, so it gives
// nothing away.
import ./board { Board, boats_fill_squares }
import ./evidence { Evidence, Report }
import ./grid { Square }
import ./passage { has_passage, is_blocked }
import ./sheet { Survey }
import ./voyage { Hour, Voyage, are_apart, boat_count, can_sail_to, hour_count, is_in }

// How a report compares with the board. It's met once every square beside it is settled.
pub type Standing = waiting | met | too_many | too_few | too_many_left

pub fn standing_of(report: Report, board: Board) -> Standing {
  spec marked = report.buoy.squares().within(board.certain[report.hour]).size()
  spec foggy = report.buoy.squares().within(board.possible[report.hour]).size()
  spec is_settled = board.possible[report.hour].size() == boat_count
  claim (result == :too_many) == (marked > report.boats)
  claim (result == :too_few) == (marked <= report.boats and foggy < report.boats)
  claim (result == :too_many_left) == (is_settled and marked <= report.boats < foggy)

  // A buoy never raises the alarm over marks that are right.
  claim every voyage: Voyage {
    if board.admits(voyage) and report.is_true_of(voyage) { result is :waiting | :met }
  } by {
    boats_fill_squares(
      voyage.fleets[report.hour],
      report.buoy.squares().within(board.certain[report.hour]),
    )
    boats_fill_squares(
      voyage.fleets[report.hour],
      report.buoy.squares().within(board.possible[report.hour]),
    )
    boats_fill_squares(voyage.fleets[report.hour], board.possible[report.hour])
  }

  (beside, left) = (report.buoy.squares(), board.possible[report.hour])
  if beside.within(board.certain[report.hour]).size() > report.boats { return :too_many }
  if beside.within(left).size() < report.boats { return :too_few }

  // The last three squares of a chart have a boat each, whether or not the player marks them.
  if left.size() == boat_count and beside.within(left).size() > report.boats {
    return :too_many_left
  }

  if beside.within(board.open(report.hour)).is_empty() { :met } else { :waiting }
}

pub type Trouble =
  | too_many_boats(Hour)
  | too_few_squares(hour: Hour, left: Int)
  | stranded(hour: Hour, square: Square)
  | crowded_buoy(Report)
  | starved_buoy(Report)
  // The chart is down to three squares, and more are beside the buoy than it counted.
  | hemmed_buoy(Report)
  // This chart and the next are down to three squares each, but the boats can't sail between them.
  | no_passage(Hour)

// Whether the board shows this trouble, as its sentence describes it.
pub spec fn Trouble.is_on(self, board: Board, evidence: Evidence) -> Bool {
  spec (left, marked) = (board.possible[@hour()], board.certain[@hour()])
  match self {
    :too_many_boats(_) => marked.size() > boat_count
    :too_few_squares(_, count) => count == left.size() and count < boat_count
    :stranded(_, square) => marked.has(square) and not left.has(square)
    :crowded_buoy(report) =>
      evidence.reports.has(report) and standing_of(report, board) == :too_many
    :starved_buoy(report) => evidence.reports.has(report) and standing_of(report, board) == :too_few
    :hemmed_buoy(report) =>
      evidence.reports.has(report) and standing_of(report, board) == :too_many_left
    :no_passage(hour) => hour < hour_count - 1
      and left.size() == boat_count
      and board.possible[hour + 1].size() == boat_count
      and not has_passage(left, board.possible[hour + 1])
  }
}

// Returns the trouble to warn of, whose chart gets the red frame. A shortage that has spread over
// several charts comes first, and otherwise it's the plainest.
pub fn trouble_to_tell(survey: Survey, evidence: Evidence) -> Trouble? {
  claim if result is some(told) {
    told.is_on(survey.board, evidence)
  } else {
    every trouble: Trouble { not trouble.is_on(survey.board, evidence) }
  }

  // Of several charts that are short of squares, it's the one whose own marks leave it the fewest,
  // and on a tie, the earliest.
  claim every one: Hour {
    every other: Hour {
      if one != other
          and survey.board.possible[one].size() < 3
          and survey.board.possible[other].size() < 3 {
        result is some(:too_few_squares(told, _))
          and (survey.uncrossed[told].size(), told) <= (survey.uncrossed[one].size(), one)
      }
    }
  }

  spread_shortage(survey) else troubles(survey.board, evidence).first()
}

// Carrying spreads a shortage to charts that may have no marks at all, so this picks the one that
// its own marks leave emptiest. Returns none unless several charts are short.
fn spread_shortage(survey: Survey) -> Trouble? {
  short = List
    .filled_by(hour_count, hour => hour)
    .filter(hour => survey.board.possible[hour].size() < boat_count)
  if short.size < 2 { return none }
  emptiest =
    short.min_by(hour => (survey.uncrossed[hour].size(), hour)) else panic("there are several")
  :too_few_squares(emptiest, survey.board.possible[emptiest].size())
}

// No warning of any kind is raised over marks that are right.
pub proof fn no_warning_over_right_marks(survey: Survey, evidence: Evidence, voyage: Voyage) {
  require survey.fog == evidence.fog
  claim if evidence.allows(voyage) and survey.sheet.is_right(voyage) {
    trouble_to_tell(survey, evidence) is none
  }

  if evidence.allows(voyage)
      and survey.sheet.is_right(voyage)
      and trouble_to_tell(survey, evidence) is some(told) {
    trouble_means_a_mistake(told, survey.board, evidence, voyage)
  }
}

// Returns every trouble, with the plainest first.
fn troubles(board: Board, evidence: Evidence) -> List<Trouble> {
  claim every trouble: Trouble { result.has(trouble) == trouble.is_on(board, evidence) }

  var found = List<Trouble>()
  for hour in 0..hour_count {
    invariant every it: Trouble {
      found.has(it)
        == (it.is_on(board, evidence)
          and it is :too_many_boats(_) | :too_few_squares(_, _)
          and it.hour() < hour)
    }

    if board.certain[hour].size() > boat_count { found.push(:too_many_boats(hour)) }
    left = board.possible[hour].size()
    if left < boat_count { found.push(:too_few_squares(hour, left)) }
  }

  spec miscounts = found
  for hour in 0..hour_count {
    invariant every it: Trouble {
      found.has(it)
        == (miscounts.has(it)
          or (it.is_on(board, evidence) and it is :stranded(_, _) and it.hour() < hour))
    }

    spec earlier = found
    squares = board.certain[hour].minus(board.possible[hour]).squares()
    for at, square in squares {
      invariant every it: Trouble {
        found.has(it)
          == (earlier.has(it)
            or (it is :stranded(when, stuck) and when == hour and squares[..at].has(stuck)))
      }

      found.push(:stranded(hour, square))
    }
  }

  spec before_buoys = found
  for at, report in evidence.reports {
    invariant every it: Trouble {
      found.has(it)
        == (before_buoys.has(it)
          or (it.is_on(board, evidence)
            and it is :crowded_buoy(broken) | :starved_buoy(broken) | :hemmed_buoy(broken)
            and evidence.reports[..at].has(broken)))
    }

    match standing_of(report, board) {
      :too_many => found.push(:crowded_buoy(report))
      :too_few => found.push(:starved_buoy(report))
      :too_many_left => found.push(:hemmed_buoy(report))
      :waiting | :met => {}
    }
  }

  spec before_passages = found
  for hour in 0..hour_count - 1 {
    invariant every it: Trouble {
      found.has(it)
        == (before_passages.has(it)
          or (it.is_on(board, evidence) and it is :no_passage(_) and it.hour() < hour))
    }

    if is_blocked_after(hour, board) { found.push(:no_passage(hour)) }
  }

  found
}

fn is_blocked_after(hour: Hour, board: Board) -> Bool {
  (now, next) = (board.possible[hour], board.possible[hour + 1])
  now.size() == boat_count and next.size() == boat_count and is_blocked(now, next)
}

// Returns the chart to look at.
pub fn Trouble.hour(self) -> Hour {
  match self {
    :too_many_boats(hour) | :too_few_squares(hour, _) | :stranded(hour, _) | :no_passage(hour) =>
      hour
    :crowded_buoy(report) | :starved_buoy(report) | :hemmed_buoy(report) => report.hour
  }
}

proof fn trouble_means_a_mistake(
  trouble: Trouble,
  board: Board,
  evidence: Evidence,
  voyage: Voyage,
) {
  require evidence.allows(voyage) and board.admits(voyage)
  claim not trouble.is_on(board, evidence)

  spec hour = trouble.hour()
  spec fleet = voyage.fleets[hour]
  prove is_in(fleet, board.possible[hour]) and board.certain[hour].is_inside(voyage.boats_at(hour))
  boats_fill_squares(fleet, board.certain[hour])
  boats_fill_squares(fleet, board.possible[hour])
  if hour < hour_count - 1 {
    prove are_apart(fleet) and can_sail_to(fleet, voyage.fleets[hour + 1], board.possible[hour + 1])
    prove has_passage(board.possible[hour], board.possible[hour + 1])
  }
}
