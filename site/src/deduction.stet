// The arguments that a clerk can make. Each is proved never to lead to a wrong mark.
import ./board { Board, Tally, boats_fill_squares, remainder_is_fair }
import ./carry
import ./evidence { Evidence, Report }
import ./grid { Area, Square, everywhere, nowhere, only }
import ./voyage { Fleet, Hour, Voyage, are_apart, boat_count, boats_stay_in_reach, count_in, is_in }

// Something that says how many boats must be in part of a chart. A report or a boat can be from the
// hour before or after, since those boats can't have gone far.
pub type Clue = whole_chart | report(Report) | boat(hour: Hour, square: Square)

pub type Argument =
  // The clue needs as many boats as it has squares left, so each of them has one.
  | fill(Clue)
  // The other clues use up all the boats that `limit` allows, so the rest of its squares are empty.
  | clear(limit: Clue, others: List<Clue>)

// What an argument shows about one chart. The squares have boats if it fills, and none if it
// clears.
pub data Deduction { hour: Hour, argument: Argument, squares: Area }

pub fn Deduction.is_true_of(self, voyage: Voyage) -> Bool {
  boats = voyage.boats_at(@hour)
  if @argument is :fill(_) { @squares.is_inside(boats) } else { @squares.within(boats).is_empty() }
}

// Whether it settles at least one square, and only squares that were in doubt.
pub spec fn Deduction.is_news_to(self, board: Board) -> Bool {
  not @squares.is_empty() and @squares.is_inside(board.open(@hour))
}

// Whether this could be the true voyage, given the evidence and what's on the board.
pub spec fn may_be(voyage: Voyage, board: Board, evidence: Evidence) -> Bool {
  evidence.allows(voyage) and board.admits(voyage)
}

// Whether the clue gives this hour's count exactly, and not just the least that it can be.
pub fn Clue.is_exact_at(self, hour: Hour) -> Bool {
  match self {
    :whole_chart => true
    :report(report) => report.hour == hour
    :boat(_, _) => false
  }
}

// Whether the clerk has this clue, and it bears on this hour.
fn Clue.is_known(self, hour: Hour, board: Board, evidence: Evidence) -> Bool {
  match self {
    :whole_chart => true
    :report(report) => (report.hour - hour).abs() <= 1 and evidence.reports.has(report)
    :boat(seen, square) => (seen - hour).abs() == 1 and board.certain[seen].has(square)
  }
}

fn Clue.tally(self, hour: Hour, board: Board) -> Tally {
  match self {
    :whole_chart => Tally { squares: everywhere, boats: boat_count }
    :boat(_, square) => Tally { squares: only(square).reach(), boats: 1 }
    :report(report) => {
      beside = report.buoy.squares()
      foggy = beside.within(board.possible[report.hour])
      Tally {
        squares: if report.hour == hour { beside } else { foggy.reach() },
        boats: report.boats,
      }
    }
  }
}

// Returns the open squares that the clue is about, and how many more boats it needs among them.
pub fn Clue.need(self, hour: Hour, board: Board) -> Tally {
  board.remainder(hour, @tally(hour, board))
}

// Returns none if the argument rests on a clue that the clerk doesn't have, or shows nothing new.
pub fn deduce(board: Board, evidence: Evidence, hour: Hour, take argument: Argument) -> Deduction? {
  claim every voyage: Voyage {
    if may_be(voyage, board, evidence) and result is some(found) { found.is_true_of(voyage) }
  }

  claim if result is some(found) { found.is_news_to(board) }

  squares = match argument {
    :fill(clue) => filled_squares(board, evidence, hour, clue)
    :clear(limit, others) => cleared_squares(board, evidence, hour, limit, others)
  }

  if squares.is_empty() { none } else { Deduction { hour, argument, squares } }
}

fn filled_squares(board: Board, evidence: Evidence, hour: Hour, clue: Clue) -> Area {
  claim every voyage: Voyage {
    if may_be(voyage, board, evidence) { result.is_inside(voyage.boats_at(hour)) }
  }

  claim result.is_inside(board.open(hour))

  if not clue.is_known(hour, board, evidence) { return nowhere }
  need = clue.need(hour, board)
  if need.squares.size() != need.boats { return nowhere }

  prove every voyage: Voyage {
    if may_be(voyage, board, evidence) { need.squares.is_inside(voyage.boats_at(hour)) }
  } by {
    clues_hold(board, evidence, hour, clue, voyage)
    boats_fill_squares(voyage.fleets[hour], need.squares)
  }

  need.squares
}

fn cleared_squares(
  board: Board,
  evidence: Evidence,
  hour: Hour,
  limit: Clue,
  others: [Clue],
) -> Area {
  claim every voyage: Voyage {
    if may_be(voyage, board, evidence) { count_in(voyage.fleets[hour], result) == 0 }
  }

  claim result.is_inside(board.open(hour))

  if not limit.is_known(hour, board, evidence) or not limit.is_exact_at(hour) { return nowhere }
  var room = limit.need(hour, board)
  prove every voyage: Voyage {
    if may_be(voyage, board, evidence) { count_in(voyage.fleets[hour], room.squares) <= room.boats }
  } by {
    clues_hold(board, evidence, hour, limit, voyage)
  }

  for other in others {
    invariant room.squares.is_inside(board.open(hour))
    invariant every voyage: Voyage {
      if may_be(voyage, board, evidence) {
        count_in(voyage.fleets[hour], room.squares) <= room.boats
      }
    }

    if not other.is_known(hour, board, evidence) { return nowhere }
    need = other.need(hour, board)
    prove every voyage: Voyage {
      if may_be(voyage, board, evidence) {
        count_in(voyage.fleets[hour], need.squares) >= need.boats
      }
    } by {
      clues_hold(board, evidence, hour, other, voyage)
    }

    room = room_left(room, need)
  }

  if room.boats == 0 { room.squares } else { nowhere }
}

// There are at most `room.boats` in one area and at least `need.boats` in another. Those that can't
// fit outside the first take up some of its room. Returns what's left for the rest of it.
fn room_left(room: Tally, need: Tally) -> Tally {
  claim every fleet: Fleet {
    if are_apart(fleet)
        and count_in(fleet, room.squares) <= room.boats
        and count_in(fleet, need.squares) >= need.boats {
      count_in(fleet, result.squares) <= result.boats
    }
  } by {
    boats_fill_squares(fleet, need.squares.minus(room.squares))
  }

  forced_in = max(need.boats - need.squares.minus(room.squares).size(), 0)
  Tally { squares: room.squares.minus(need.squares), boats: room.boats - forced_in }
}

// Writes a deduction on the board, and carries it to the other hours.
pub fn Deduction.applied_to(self, board: Board) -> Board {
  claim every voyage: Voyage {
    if board.admits(voyage) and @is_true_of(voyage) { result.admits(voyage) }
  }

  var next = board
  if @argument is :fill(_) {
    next.certain[@hour] = board.certain[@hour].plus(@squares)
  } else {
    next.possible[@hour] = board.possible[@hour].minus(@squares)
    next.possible = carry.both_ways(next.possible)
  }

  next
}

proof fn clues_hold(board: Board, evidence: Evidence, hour: Hour, clue: Clue, voyage: Voyage) {
  require may_be(voyage, board, evidence) and clue.is_known(hour, board, evidence)

  spec need = clue.need(hour, board)
  claim count_in(voyage.fleets[hour], need.squares) >= need.boats
  claim if clue.is_exact_at(hour) { count_in(voyage.fleets[hour], need.squares) == need.boats }

  tallies_hold(board, evidence, hour, clue, voyage)
  remainder_is_fair(board, hour, clue.tally(hour, board), voyage)
}

proof fn tallies_hold(board: Board, evidence: Evidence, hour: Hour, clue: Clue, voyage: Voyage) {
  require may_be(voyage, board, evidence) and clue.is_known(hour, board, evidence)

  spec tally = clue.tally(hour, board)
  claim count_in(voyage.fleets[hour], tally.squares) >= tally.boats
  claim if clue.is_exact_at(hour) { count_in(voyage.fleets[hour], tally.squares) == tally.boats }

  if clue is :boat(seen, square) { boats_stay_in_reach(voyage, seen, hour, only(square)) }
  if clue is :report(report) and report.hour != hour {
    spec foggy = report.buoy.squares().within(board.possible[report.hour])
    prove report.is_true_of(voyage)
      and is_in(voyage.fleets[report.hour], board.possible[report.hour])
    prove count_in(voyage.fleets[report.hour], foggy) == report.boats
    boats_stay_in_reach(voyage, report.hour, hour, foggy)
  }
}
