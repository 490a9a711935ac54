// Puts a deduction into words, a sentence for each step of its argument.
import ./board { Board }
import ./deduction { Clue, Deduction }
import ./evidence { Report }
import ./grid { Area, name_of, nowhere }
import ./night { hour_name }
import ./voyage { Hour }
import ./wording { boats, listed, number, place, reported }

pub fn reasons(found: Deduction, board: Board) -> List<Text> {
  match found.argument {
    :fill(clue) => [just_enough_room(clue, found.hour, board)]
    :clear(limit, []) => [no_more_boats(limit, found.hour)]
    :clear(limit, others) => others.map(other => what_it_needs(other, found.hour, board))
      + [used_up(limit, others, found.hour, board)]
  }
}

pub fn conclusion(found: Deduction) -> Text {
  squares = "{names(found.squares, "and")} at {hour_name(found.hour)}"
  match found.argument {
    :fill(_) if found.squares.size() == 1 => "So there's a boat on {squares}."
    :fill(_) => "So there are boats on {squares}."
    :clear(_, _) => "So cross out {squares}."
  }
}

fn names(squares: Area, conjunction: Str) -> Text {
  listed(squares.squares().map(name_of), conjunction)
}

fn an_hour_from(seen: Hour, hour: Hour) -> Str {
  if seen < hour { "an hour later" } else { "an hour earlier" }
}

// Returns how many marked boats have been taken off a report's count, on the chart for this hour.
fn marked_for(report: Report, hour: Hour, board: Board) -> Int {
  report.boats - Clue.report(report).need(hour, board).boats
}

fn marked_already(count: Int) -> Text {
  "{number(count)} {if count == 1 { "is" } else { "are" }} marked already"
}

fn partly_marked(report: Report, hour: Hour, board: Board) -> Text {
  said = "{reported(report)}, and {marked_already(marked_for(report, hour, board))}"
  if report.hour == hour { said } else { "{said} within reach {an_hour_from(report.hour, hour)}" }
}

fn the_others(count: Int) -> Text {
  if count == 1 { "the other" } else { "the other {number(count)}" }
}

fn just_enough_room(clue: Clue, hour: Hour, board: Board) -> Text {
  match clue {
    :whole_chart => "Only three squares are left at {hour_name(hour)}, and there were three boats."
    :boat(seen, square) => "The boat on {place(seen, square)} has only one square within reach {an_hour_from(seen, hour)}."
    :report(report) if marked_for(report, hour, board) > 0 => "{partly_marked(report, hour, board)}, which leaves only just enough fog for {the_others(clue.need(hour, board).boats)}."
    :report(report) if report.hour == hour =>
      "{reported(report)}, and there's only just enough fog left beside it."
    :report(report) => "{reported(report)}, and {an_hour_from(report.hour, hour)} there's only just enough fog within reach."
  }
}

fn no_more_boats(limit: Clue, hour: Hour) -> Text {
  :report(report) = limit else return "You've marked all three boats at {hour_name(hour)}."
  match report.boats {
    0 => "{reported(report)}."
    1 => "{reported(report)}, and you've marked it."
    else => "{reported(report)}, and you've marked them."
  }
}

fn what_it_needs(clue: Clue, hour: Hour, board: Board) -> Text {
  need = clue.need(hour, board)
  where_to = if need.boats == 1 {
    "on {names(need.squares, "or")}"
  } else {
    "among {names(need.squares, "and")}"
  }

  match clue {
    :whole_chart => "At {hour_name(hour)} you have {boats(need.boats)} left to find, {where_to}."
    :boat(seen, square) =>
      "The boat on {place(seen, square)} was {where_to} {an_hour_from(seen, hour)}."
    :report(report) if need.boats < report.boats and report.hour == hour =>
      "{partly_marked(report, hour, board)}, so {the_others(need.boats)} must be {where_to}."
    :report(report) if need.boats < report.boats => "{partly_marked(report, hour, board)}, so there must then be at least {number(need.boats)} more {where_to}."
    :report(report) if report.hour == hour =>
      "{reported(report)}, so there must be {boats(need.boats)} {where_to}."
    :report(report) => "{reported(report)}, so {an_hour_from(report.hour, hour)} there must be at least {boats(need.boats)} {where_to}."
  }
}

fn used_up(limit: Clue, others: [Clue], hour: Hour, board: Board) -> Text {
  match limit {
    :report(report) => fills_buoy(report, others[0].need(hour, board).squares, board)
    :whole_chart | :boat(_, _) => fills_chart(others, hour, board)
  }
}

fn fills_buoy(report: Report, needed: Area, board: Board) -> Text {
  room = Clue.report(report).need(report.hour, board)
  outside = needed.minus(room.squares)
  marked = marked_for(report, report.hour, board)
  var buoy = "the buoy at {report.buoy.name()}, which has only {boats(room.boats)} left to find"
  if marked > 0 {
    buoy += ", since it counted {number(report.boats)} and {marked_already(marked)}"
  }

  if outside.is_empty() {
    "Those squares are all beside {buoy}."
  } else {
    "All of those squares but {names(outside, "and")} are beside {buoy}."
  }
}

fn fills_chart(others: [Clue], hour: Hour, board: Board) -> Text {
  var seen = nowhere, shared = nowhere
  for other in others {
    squares = other.need(hour, board).squares
    shared = shared.plus(seen.within(squares))
    seen = seen.plus(squares)
  }

  marked = board.certain[hour].size()
  opening = if marked == 0 { "That" } else { "With the {boats(marked)} that you've marked, that" }
  caveat = if shared.is_empty() {
    ""
  } else {
    ", even if a boat on {names(shared, "or")} was counted twice"
  }

  "{opening} accounts for all three{caveat}."
}
