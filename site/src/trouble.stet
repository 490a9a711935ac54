// Finds the contradictions that the charts plainly show. It never looks at the answer, so it gives
// nothing away.
import ./board { Board, boats_fill_squares }
import ./evidence { Evidence, Report }
import ./grid { Square }
import ./voyage { Hour, Voyage, boat_count, fleets_in, hour_count, next_fleets }

// How a report compares with the board. It's met once every square beside it is settled.
pub type Standing = waiting | met | too_many | too_few | too_many_left

pub fn standing_of(report: Report, board: Board) -> Standing {
  // A buoy never raises the alarm over marks that are right.
  claim every voyage: Voyage {
    if board.admits(voyage) and report.is_true_of(voyage) { result is :waiting | :met }
  } by {
    boats_fill_squares(
      voyage.fleets[report.hour],
      report.buoy.squares().within(board.certain[report.hour]),
    )
    boats_fill_squares(
      voyage.fleets[report.hour],
      report.buoy.squares().within(board.possible[report.hour]),
    )
    boats_fill_squares(voyage.fleets[report.hour], board.possible[report.hour])
  }

  (beside, left) = (report.buoy.squares(), board.possible[report.hour])
  if beside.within(board.certain[report.hour]).size() > report.boats { return :too_many }
  if beside.within(left).size() < report.boats { return :too_few }

  // The last three squares of a chart have a boat each, whether or not the player marks them.
  if left.size() == boat_count and beside.within(left).size() > report.boats {
    return :too_many_left
  }

  if beside.within(board.open(report.hour)).is_empty() { :met } else { :waiting }
}

pub type Trouble =
  | too_many_boats(Hour)
  | too_few_squares(hour: Hour, left: Int)
  | stranded(hour: Hour, square: Square)
  | crowded_buoy(Report)
  | starved_buoy(Report)
  // The chart is down to three squares, and more are beside the buoy than it counted.
  | hemmed_buoy(Report)
  // This chart and the next are down to three squares each, but the boats can't sail between them.
  | no_passage(Hour)

// Returns every trouble, with the plainest first.
pub fn troubles(board: Board, evidence: Evidence) -> List<Trouble> {
  var found = List<Trouble>()
  for hour in 0..hour_count {
    if board.certain[hour].size() > boat_count { found.push(:too_many_boats(hour)) }
    left = board.possible[hour].size()
    if left < boat_count { found.push(:too_few_squares(hour, left)) }
  }

  for hour in 0..hour_count {
    for square in board.certain[hour].minus(board.possible[hour]).squares() {
      found.push(:stranded(hour, square))
    }
  }

  for report in evidence.reports {
    match standing_of(report, board) {
      :too_many => found.push(:crowded_buoy(report))
      :too_few => found.push(:starved_buoy(report))
      :too_many_left => found.push(:hemmed_buoy(report))
      :waiting | :met => {}
    }
  }

  for hour in 0..hour_count - 1 {
    if is_blocked_after(hour, board) { found.push(:no_passage(hour)) }
  }

  found
}

fn is_blocked_after(hour: Hour, board: Board) -> Bool {
  (now, next) = (board.possible[hour], board.possible[hour + 1])
  now.size() == boat_count
    and next.size() == boat_count
    and fleets_in(now).all(fleet => next_fleets(fleet, next).is_empty())
}

// Returns the chart to look at.
pub fn Trouble.hour(self) -> Hour {
  match self {
    :too_many_boats(hour) | :too_few_squares(hour, _) | :stranded(hour, _) | :no_passage(hour) =>
      hour
    :crowded_buoy(report) | :starved_buoy(report) | :hemmed_buoy(report) => report.hour
  }
}
