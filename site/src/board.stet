// What's known so far about where the boats were.
import ./carry
import ./grid { Area, nowhere, only, size_without }
import ./voyage {
  Charts, Fleet, Hour, Voyage, are_apart, boat_count, count_in, hour_count, is_in, squares_under,
}

pub const blank_charts: Charts = [nowhere; hour_count]

// A boat may have been on any square that's `possible`, and was on each that's `certain`.
pub data Board { possible: Charts, certain: Charts }

pub fn Board.of(fog: Charts) -> Board {
  Board { possible: carry.both_ways(fog), certain: blank_charts }
}

// Whether all that the board says is true of this voyage.
pub fn Board.admits(self, voyage: Voyage) -> Bool {
  voyage.stays_in(@possible)
    and every hour in 0..hour_count { @certain[hour].is_inside(voyage.boats_at(hour)) }
}

// Returns the squares that are still in doubt.
pub fn Board.open(self, hour: Hour) -> Area { @possible[hour].minus(@certain[hour]) }

// Whether every chart is down to one square for each boat.
pub fn Board.is_settled(self) -> Bool {
  every hour in 0..hour_count { @possible[hour].size() == boat_count }
}

// A stretch of one chart, and a number of boats that's a limit on how many are there.
pub data Tally { squares: Area, boats: Int }

// Takes what's known out of a tally, which leaves the open squares and the boats still to be found.
pub fn Board.remainder(self, hour: Hour, tally: Tally) -> Tally {
  Tally {
    squares: tally.squares.within(@open(hour)),
    boats: tally.boats - tally.squares.within(@certain[hour]).size(),
  }
}

// Since boats never share a square, counting boats and counting squares come to the same thing.
pub proof fn boats_fill_squares(fleet: Fleet, area: Area) {
  require are_apart(fleet)
  claim count_in(fleet, area) <= area.size()
  claim (count_in(fleet, area) == area.size()) == area.is_inside(squares_under(fleet))

  spec less_one = area.minus(only(fleet[0]))
  spec less_two = less_one.minus(only(fleet[1]))
  spec less_three = less_two.minus(only(fleet[2]))
  size_without(area, fleet[0])
  size_without(less_one, fleet[1])
  size_without(less_two, fleet[2])
  prove less_three.size() >= 0 and (less_three.size() == 0) == less_three.is_empty()
}

// A remainder is as far from the truth as its tally was.
pub proof fn remainder_is_fair(board: Board, hour: Hour, tally: Tally, voyage: Voyage) {
  require board.admits(voyage) and 0 <= tally.boats <= boat_count

  spec fleet = voyage.fleets[hour]
  spec rest = board.remainder(hour, tally)
  claim count_in(fleet, rest.squares) - rest.boats == count_in(fleet, tally.squares) - tally.boats

  boats_fill_squares(fleet, tally.squares.within(board.certain[hour]))
}

// A settled board shows just where the boats were.
pub proof fn settled_is_exact(board: Board, voyage: Voyage, hour: Hour) {
  require board.admits(voyage) and board.is_settled()
  claim board.possible[hour] == voyage.boats_at(hour)

  boats_fill_squares(voyage.fleets[hour], board.possible[hour])
  grid.same_squares(board.possible[hour], voyage.boats_at(hour))
}

pub proof fn boats_take_three_squares(voyage: Voyage, hour: Hour) {
  claim voyage.boats_at(hour).size() == boat_count

  boats_fill_squares(voyage.fleets[hour], voyage.boats_at(hour))
}

pub proof fn three_squares_are_full(fleet: Fleet, area: Area) {
  require are_apart(fleet) and is_in(fleet, area) and area.size() == boat_count
  claim area == squares_under(fleet)

  boats_fill_squares(fleet, area)
  grid.same_squares(area, squares_under(fleet))
}
