// The player's own marks, and what follows from them. Only the marks are kept, so rubbing one out
// brings back all that was carried from it.
import json { Json }
import ./board {
  Board, blank_charts, boats_fill_squares, boats_take_three_squares, settled_is_exact,
}
import ./carry { is_on_a_track }
import ./grid { Area, Square, is_move }
import ./voyage { Charts, Hour, Voyage, boat_count, hour_count, is_in }

pub type Mark = cross | boat

pub fn Mark.opposite(self) -> Mark {
  if self == :cross { :boat } else { :cross }
}

pub data Sheet { crosses: Charts = blank_charts, boats: Charts = blank_charts }
pub Sheet is Json

// Returns a sheet that marks the boats of a voyage, and nothing else.
pub fn Sheet.of(voyage: Voyage) -> Sheet {
  claim every hour: Hour {
    result.boats[hour] == voyage.boats_at(hour) and result.crosses[hour].is_empty()
  }

  var sheet = Sheet {}
  for hour in 0..hour_count { sheet.write(hour, voyage.boats_at(hour), :boat) }
  sheet
}

pub fn Sheet.mark_at(self, hour: Hour, square: Square) -> Mark? {
  if @boats[hour].has(square) { :boat } else if @crosses[hour].has(square) { :cross } else { none }
}

pub fn Sheet.marked(self, hour: Hour) -> Area { @crosses[hour].plus(@boats[hour]) }

// Whether a square has a cross, and whether it has a boat.
pub spec fn Sheet.ink(self, hour: Hour, square: Square) -> (Bool, Bool) {
  (@crosses[hour].has(square), @boats[hour].has(square))
}

// Puts a mark on some squares in place of what they had. With none, it rubs them out.
pub fn Sheet.write(edit self, hour: Hour, squares: Area, mark: Mark?) {
  claim every at: Hour {
    every square: Square {
      @mark_at(at, square)
        == if at == hour and squares.has(square) { mark } else { old @mark_at(at, square) }
    }
  }

  // No old mark is left hidden under a new one.
  claim every at: Hour {
    every square: Square {
      (@crosses[at].has(square), @boats[at].has(square))
        == if at == hour and squares.has(square) {
          (mark == :cross, mark == :boat)
        } else {
          (old @crosses[at].has(square), old @boats[at].has(square))
        }
    }
  }

  (crosses, boats) = (@crosses[hour], @boats[hour])
  @crosses[hour] = if mark == :cross { crosses.plus(squares) } else { crosses.minus(squares) }
  @boats[hour] = if mark == :boat { boats.plus(squares) } else { boats.minus(squares) }
}

// Returns this sheet, with the marks of `to` on each square where that differs from `from`.
pub fn Sheet.with_change(self, from: Sheet, to: Sheet) -> Sheet {
  claim every hour: Hour {
    every square: Square {
      result.ink(hour, square)
        == if to.ink(hour, square) == from.ink(hour, square) {
          @ink(hour, square)
        } else {
          to.ink(hour, square)
        }
    }
  }

  var sheet = self
  for hour in 0..hour_count {
    changed = from.crosses[hour].differences(to.crosses[hour])
      .plus(from.boats[hour].differences(to.boats[hour]))
    sheet.crosses[hour] = @crosses[hour].minus(changed).plus(to.crosses[hour].within(changed))
    sheet.boats[hour] = @boats[hour].minus(changed).plus(to.boats[hour].within(changed))
  }

  sheet
}

pub proof fn same_marks(one: Sheet, other: Sheet) {
  claim (one == other) == every hour: Hour {
    every square: Square { one.ink(hour, square) == other.ink(hour, square) }
  }

  prove every hour: Hour {
    if every square: Square { one.ink(hour, square) == other.ink(hour, square) } {
      one.crosses[hour] == other.crosses[hour] and one.boats[hour] == other.boats[hour]
    }
  }
}

// Returns the crosses that are on a boat, and the boats that are on an empty square.
pub fn Sheet.mistakes(self, hour: Hour, answer: Voyage) -> Area {
  claim every square: Square {
    result.has(square)
      == if answer.fleets[hour].has(square) {
        @crosses[hour].has(square)
      } else {
        @boats[hour].has(square)
      }
  }

  truth = answer.boats_at(hour)
  @crosses[hour].within(truth).plus(@boats[hour].minus(truth))
}

pub fn Sheet.is_right(self, answer: Voyage) -> Bool {
  every hour in 0..hour_count { @mistakes(hour, answer).is_empty() }
}

// A square is struck off by its own cross, or by three boats that are marked on other squares.
pub spec fn Sheet.strikes_off(self, hour: Hour, square: Square) -> Bool {
  @crosses[hour].has(square) or (@boats[hour].size() >= boat_count and not @boats[hour].has(square))
}

// Returns the fog that the marks leave on one chart, before anything is carried.
fn Sheet.uncrossed(self, hour: Hour, bank: Area) -> Area {
  claim every square: Square {
    result.has(square) == (bank.has(square) and not @strikes_off(hour, square))
  }

  claim every voyage: Voyage {
    if @mistakes(hour, voyage).is_empty() and is_in(voyage.fleets[hour], bank) {
      is_in(voyage.fleets[hour], result)
    }
  } by {
    boats_fill_squares(voyage.fleets[hour], @boats[hour])
  }

  left = bank.minus(@crosses[hour])
  if @boats[hour].size() >= boat_count { left.within(@boats[hour]) } else { left }
}

// A sheet laid over the fog. It keeps each stage of the narrowing, to say why a square has cleared.
pub type Survey {
  pub readonly fog: Charts,
  pub readonly sheet: Sheet,
  pub readonly uncrossed: Charts,
  reached: Charts,
  pub readonly board: Board,
}
  // The board has the fog that the marks leave, carried both ways, and the player's own boats.
  claim every hour: Hour {
    every square: Square {
      @uncrossed[hour].has(square)
        == (@fog[hour].has(square) and not @sheet.strikes_off(hour, square))
    }
  }
  claim @reached == carry.forward(@uncrossed) and @board.possible == carry.both_ways(@uncrossed)
  claim @board.certain == @sheet.boats
  // If the player's marks are right, then so is all that the page works out from them.
  claim every voyage: Voyage {
    if voyage.stays_in(@fog) and @sheet.is_right(voyage) { @board.admits(voyage) }
  }

pub fn Survey.of(fog: Charts, sheet: Sheet) -> Survey {
  claim result.fog == fog and result.sheet == sheet

  var uncrossed = fog
  for hour in 0..hour_count {
    invariant every voyage: Voyage {
      if voyage.stays_in(fog) and sheet.is_right(voyage) { voyage.stays_in(uncrossed) }
    }

    uncrossed[hour] = sheet.uncrossed(hour, uncrossed[hour])
  }

  board = Board { possible: carry.both_ways(uncrossed), certain: sheet.boats }
  Survey { fog, sheet, uncrossed, reached: carry.forward(uncrossed), board }
}

// The fog on show is just the squares that a boat could pass through, in a night that keeps to the
// fog and off all that the marks strike off.
pub proof fn marks_narrow_every_chart(survey: Survey, hour: Hour, square: Square) {
  claim survey.board.possible[hour].has(square) == is_on_a_track(survey.uncrossed, hour, square)

  carry.keeps_just_the_tracks(survey.uncrossed, hour, square)
}

// A square that's crossed out, or that never had fog, is never left open.
pub proof fn marks_only_clear_fog(survey: Survey) {
  claim carry.are_inside(survey.board.possible, survey.fog)
  claim every hour: Hour {
    survey.board.possible[hour].within(survey.sheet.crosses[hour]).is_empty()
  }

  prove carry.are_inside(survey.board.possible, survey.uncrossed)
}

// The fog lifts when the true squares are all that's left, and no boat is marked anywhere else.
pub fn Survey.is_solved(self, answer: Voyage) -> Bool {
  // It lifts just when no mark is wrong and every chart is down to three squares.
  claim result == (answer.stays_in(@fog) and @sheet.is_right(answer) and @board.is_settled())

  // It never lifts while the marks leave a choice, which would give the answer away.
  claim every other: Voyage {
    if result and other.stays_in(@fog) and @sheet.is_right(other) {
      every hour: Hour { other.boats_at(hour) == answer.boats_at(hour) }
    }
  }

  is_solved = every hour in 0..hour_count {
    @board.possible[hour] == answer.boats_at(hour)
      and @board.certain[hour].is_inside(@board.possible[hour])
  }

  prove every hour: Hour {
    if is_solved {
      is_in(answer.fleets[hour], @fog[hour])
        and @sheet.mistakes(hour, answer).is_empty()
        and @board.possible[hour].size() == boat_count
    }
  } by {
    boats_take_three_squares(answer, hour)
    prove @board.possible[hour].is_inside(@uncrossed[hour])
  }

  // Three squares that hold three boats are just those boats' squares.
  prove every voyage: Voyage {
    if @board.admits(voyage) and @board.is_settled() {
      every hour: Hour { @board.possible[hour] == voyage.boats_at(hour) }
    }
  } by {
    prove every hour: Hour { @board.possible[hour] == voyage.boats_at(hour) } by {
      settled_is_exact(@board, voyage, hour)
    }
  }

  is_solved
}

// A player who has made no mistake can finish each chart with boats alone, or with crosses alone.
pub proof fn either_mark_solves(survey: Survey, answer: Voyage) {
  require answer.stays_in(survey.fog) and survey.sheet.is_right(answer)
  require every hour: Hour {
    answer.boats_at(hour).is_inside(survey.sheet.boats[hour])
      or survey.fog[hour].minus(answer.boats_at(hour)).is_inside(survey.sheet.crosses[hour])
  }

  claim survey.is_solved(answer)

  prove carry.are_inside(survey.board.possible, survey.uncrossed)
  prove every hour: Hour { survey.board.possible[hour].size() == boat_count } by {
    spec (left, truth) = (survey.board.possible[hour], answer.boats_at(hour))
    boats_take_three_squares(answer, hour)
    grid.same_squares(survey.sheet.boats[hour], truth)
    prove survey.sheet.mistakes(hour, answer).is_empty()
    prove survey.sheet.boats[hour].is_inside(truth)
    prove if truth.is_inside(survey.sheet.boats[hour]) {
      survey.sheet.boats[hour].size() == boat_count
    }

    prove every square: Square {
      if survey.uncrossed[hour].has(square) { truth.has(square) }
    }

    prove left.is_inside(survey.uncrossed[hour])
    prove is_in(answer.fleets[hour], left)
    grid.same_squares(left, truth)
  }
}

// What a square shows.
pub table Look | description: Str {
  water        | "no fog"
  fog          | "fog"
  cross        | "crossed out"
  boat         | "boat"
  stranded     | "stranded boat"
  no_way_in    | "no way in"
  no_way_out   | "no way out"
  spare        | "all boats are elsewhere"
}

// Whether the square's fog has gone without a mark of its own.
pub fn Look.is_cleared(self) -> Bool { self is :no_way_in | :no_way_out | :spare }

pub fn Survey.look(self, hour: Hour, square: Square) -> Look {
  spec possible = @board.possible
  spec is_foggy = @fog[hour].has(square)
  claim (result == :water) == not is_foggy
  claim (result is :fog | :boat) == possible[hour].has(square)
  claim (result is :boat | :stranded) == (is_foggy and @sheet.mark_at(hour, square) == :boat)
  claim (result == :cross) == (is_foggy and @sheet.mark_at(hour, square) == :cross)
  claim result.is_cleared()
    == (is_foggy and @sheet.mark_at(hour, square) is none and not possible[hour].has(square))

  // The reason that's given for a cleared square is true of the charts on show.
  claim if result == :spare { @sheet.boats[hour].size() >= boat_count }
  claim if result == :no_way_in {
    hour > 0 and every from: Square { not (possible[hour - 1].has(from) and is_move(from, square)) }
  }

  claim if result == :no_way_out {
    hour < hour_count - 1
      and every to: Square { not (possible[hour + 1].has(to) and is_move(square, to)) }
  }

  proof grid.moves_go_both_ways(square)
  if not @fog[hour].has(square) { return :water }
  is_possible = @board.possible[hour].has(square)
  match @sheet.mark_at(hour, square) {
    some(:boat) => if is_possible { :boat } else { :stranded }
    some(:cross) => :cross
    none if is_possible => :fog
    none if not @uncrossed[hour].has(square) => :spare
    none if not @reached[hour].has(square) => :no_way_in
    none => :no_way_out
  }
}

// Two squares never give each other as their reason, so a player who follows the reasons in either
// direction doesn't go round in a circle.
pub proof fn reasons_are_not_circular(survey: Survey, hour: Hour, from: Square, to: Square) {
  require hour > 0 and is_move(from, to)
  claim not (survey.look(hour - 1, from) == :no_way_out and survey.look(hour, to) == :no_way_in)
}

// Returns how many squares of fog have cleared, and how many have to.
pub fn Survey.progress(self) -> (Int, Int) {
  foggy = @fog.sum(bank => bank.size())
  (foggy - @board.possible.sum(left => left.size()), foggy - boat_count * hour_count)
}
