// The squares of a chart, and sets of them.
import json { Json }

pub const side = 6
pub const square_count = side * side

// Squares are numbered row by row, from the north-west corner.
pub type Square = Int where 0 <= it < square_count

pub fn column_of(square: Square) -> Int { square % side }
pub fn row_of(square: Square) -> Int { square / side }

// Returns a name such as "C4", which is the third column of the fourth row.
pub fn name_of(square: Square) -> Text { "{column_letter(column_of(square))}{row_of(square) + 1}" }

pub fn column_letter(column: Int) -> Text { "{Char('A' + u8(column))}" }

// In an hour a boat stays where it is, or sails one square north, south, east or west.
pub fn is_move(from: Square, to: Square) -> Bool {
  // Most other claims rest on this, so here are the five moves one by one.
  claim result
    == (to == from
      or to == from - side
      or to == from + side
      or (to == from + 1 and to % side != 0)
      or (to == from - 1 and from % side != 0))

  (column_of(from) - column_of(to)).abs() + (row_of(from) - row_of(to)).abs() <= 1
}

const all_bits: u64 = 0xf_ffff_ffff
const west_edge: u64 = 0x0_4104_1041
const east_edge: u64 = 0x8_2082_0820

// A set of squares. It has a bit for each, since the setter tries a great many of them.
pub type Area { bits: u64 } where bits <= all_bits

pub Area is Json

pub const nowhere = Area { bits: 0 }
pub const everywhere = Area { bits: all_bits }

pub fn only(square: Square) -> Area {
  claim every other: Square { result.has(other) == (other == square) }

  Area { bits: u64(1) << square }
}

pub fn Area.has(self, square: Square) -> Bool { ((@bits >> square) & 1) == 1 }

pub fn Area.size(self) -> Int { @bits.count_ones() }

pub fn Area.is_empty(self) -> Bool {
  claim result == every square: Square { not @has(square) }

  @bits == 0
}

pub fn Area.is_inside(self, other: Area) -> Bool {
  claim result == every square: Square {
    if @has(square) { other.has(square) }
  }

  (@bits & ~other.bits) == 0
}

pub fn Area.plus(self, other: Area) -> Area {
  claim every square: Square { result.has(square) == (@has(square) or other.has(square)) }

  Area { bits: @bits | other.bits }
}

pub fn Area.minus(self, other: Area) -> Area {
  claim every square: Square {
    result.has(square) == (@has(square) and not other.has(square))
  }

  Area { bits: @bits & ~other.bits }
}

pub fn Area.within(self, other: Area) -> Area {
  claim every square: Square { result.has(square) == (@has(square) and other.has(square)) }

  Area { bits: @bits & other.bits }
}

// Returns the squares that are in just one of the two.
pub fn Area.differences(self, other: Area) -> Area { @minus(other).plus(other.minus(self)) }

// Returns every square that's at most one move from this area.
pub fn Area.reach(self) -> Area {
  claim every to: Square {
    result.has(to) == any from: Square { @has(from) and is_move(from, to) }
  }

  sideways = ((@bits & ~east_edge) << 1) | ((@bits & ~west_edge) >> 1)
  reached = Area { bits: (@bits | sideways | (@bits << side) | (@bits >> side)) & all_bits }

  // The prover needs to be told which five squares a boat may have come from.
  prove every to: Square {
    reached.has(to)
      == (@has(to)
        or (column_of(to) > 0 and @has(to - 1))
        or (column_of(to) < side - 1 and @has(to + 1))
        or (row_of(to) > 0 and @has(to - side))
        or (row_of(to) < side - 1 and @has(to + side)))
  }

  reached
}

pub fn Area.first(self) -> Square? {
  claim if result is some(square) { @has(square) } else { @is_empty() }
  claim every other: Square {
    if result is some(square) and @has(other) { square <= other }
  }

  Square.of(@bits.trailing_zeros())
}

// Returns the squares in reading order.
pub fn Area.squares(self) -> List<Square> {
  claim every square: Square { result.has(square) == @has(square) }
  claim every later in 0..result.size {
    every earlier in 0..later { result[earlier] < result[later] }
  }

  var squares = List<Square>(), rest = self
  while rest.first() is some(square) {
    invariant every at: Square { @has(at) == (squares.has(at) or rest.has(at)) }
    invariant every at: Square {
      if rest.has(at) {
        every done in squares { done < at }
      }
    }

    squares.push(square)
    rest = rest.minus(only(square))
  }

  squares
}

pub fn area_of(squares: [Square]) -> Area {
  claim every square: Square { result.has(square) == squares.has(square) }

  var area = nowhere
  for square in squares { area = area.plus(only(square)) }
  area
}

// Splits an area into the parts that a boat can't sail between without leaving it.
pub fn Area.pieces(self) -> List<Area> {
  var pieces = List<Area>(), rest = self
  while rest.first() is some(start) {
    var piece = only(start)
    while piece.reach().within(rest) != piece { piece = piece.reach().within(rest) }
    pieces.push(piece)
    rest = rest.minus(piece)
  }

  pieces
}

pub proof fn size_without(area: Area, square: Square) {
  claim area.minus(only(square)).size() == area.size() - Int(area.has(square))
}

pub proof fn size_grows(part: Area, whole: Area) {
  claim if part.is_inside(whole) { part.size() <= whole.size() }
}

pub proof fn same_squares(a: Area, b: Area) {
  claim (a == b) == (a.is_inside(b) and b.is_inside(a))
}

pub proof fn moves_go_both_ways(from: Square) {
  claim every to: Square { is_move(from, to) == is_move(to, from) }
}
