// What three boats can do in one night.
import ./grid { Area, Square, is_move, only }

pub const hour_count = 6
pub const boat_count = 3

pub type Hour = Int where 0 <= it < hour_count

// An area for each hour of the night.
pub type Charts = [Area; hour_count]

// Where each of the boats is at one hour.
pub type Fleet = [Square; boat_count]

pub fn are_apart(fleet: Fleet) -> Bool {
  fleet[0] != fleet[1] and fleet[0] != fleet[2] and fleet[1] != fleet[2]
}

// Whether the boats can get from one position to the other in an hour.
pub fn can_follow(before: Fleet, after: Fleet) -> Bool {
  every boat in 0..boat_count {
    is_move(before[boat], after[boat])
      and every other in 0..boat { before[boat] != after[other] or before[other] != after[boat] }
  }
}

// The tracks of the three boats. There's no way to make one that breaks a rule of the sea.
pub type Voyage { pub readonly fleets: [Fleet; hour_count] }
  // Boats never share a square.
  claim every hour in 0..hour_count { are_apart(@fleets[hour]) }
  // Each moves at most one square an hour, and no two swap places.
  claim every hour in 1..hour_count { can_follow(@fleets[hour - 1], @fleets[hour]) }

pub fn Voyage.of(fleets: [Fleet; hour_count]) -> Voyage? {
  claim if result is some(voyage) { voyage.fleets == fleets }

  are_all_apart = every hour in 0..hour_count { are_apart(fleets[hour]) }
  do_all_follow = every hour in 1..hour_count { can_follow(fleets[hour - 1], fleets[hour]) }
  if are_all_apart and do_all_follow { Voyage { fleets } } else { none }
}

pub fn squares_under(fleet: Fleet) -> Area {
  claim every square: Square {
    result.has(square) == (square == fleet[0] or square == fleet[1] or square == fleet[2])
  }

  only(fleet[0]).plus(only(fleet[1])).plus(only(fleet[2]))
}

pub fn is_in(fleet: Fleet, area: Area) -> Bool {
  area.has(fleet[0]) and area.has(fleet[1]) and area.has(fleet[2])
}

// Counts the boats that are in an area.
pub fn count_in(fleet: Fleet, area: Area) -> Int {
  Int(area.has(fleet[0])) + Int(area.has(fleet[1])) + Int(area.has(fleet[2]))
}

pub fn Voyage.boats_at(self, hour: Hour) -> Area { squares_under(@fleets[hour]) }

// Whether every boat is inside that hour's area at every hour.
pub fn Voyage.stays_in(self, charts: Charts) -> Bool {
  claim result == every hour: Hour { @fleets[hour].all(square => charts[hour].has(square)) }

  every hour in 0..hour_count { is_in(@fleets[hour], charts[hour]) }
}

pub spec fn can_sail_to(fleet: Fleet, next: Fleet, area: Area) -> Bool {
  is_in(next, area) and are_apart(next) and can_follow(fleet, next)
}

// Returns every position that the boats can take an hour later, within an area.
pub fn next_fleets(fleet: Fleet, area: Area) -> List<Fleet> {
  claim every next: Fleet { result.has(next) == can_sail_to(fleet, next, area) }

  firsts = only(fleet[0]).reach().within(area).squares()
  seconds = only(fleet[1]).reach().within(area).squares()
  thirds = only(fleet[2]).reach().within(area).squares()
  var fleets = List<Fleet>()
  for a, first in firsts {
    invariant every it: Fleet {
      fleets.has(it) == (can_sail_to(fleet, it, area) and firsts[..a].has(it[0]))
    }

    spec before_first = fleets
    for b, second in seconds {
      invariant every it: Fleet {
        fleets.has(it)
          == (before_first.has(it)
            or (can_sail_to(fleet, it, area) and it[0] == first and seconds[..b].has(it[1])))
      }

      spec before_second = fleets
      for c, third in thirds {
        invariant every it: Fleet {
          fleets.has(it)
            == (before_second.has(it)
              or (can_sail_to(fleet, it, area)
                and it[0] == first
                and it[1] == second
                and thirds[..c].has(it[2])))
        }

        next: Fleet = [first, second, third]
        if are_apart(next) and can_follow(fleet, next) { fleets.push(next) }
      }
    }
  }

  fleets
}

pub spec fn is_lined_up_in(fleet: Fleet, area: Area) -> Bool {
  is_in(fleet, area) and fleet[0] < fleet[1] < fleet[2]
}

// Returns each way to put the boats in an area, counting those that only differ in their order
// once.
pub fn fleets_in(area: Area) -> List<Fleet> {
  claim every fleet: Fleet { result.has(fleet) == is_lined_up_in(fleet, area) }

  squares = area.squares()
  var fleets = List<Fleet>()
  for first in 0..squares.size {
    invariant every it: Fleet {
      fleets.has(it) == (is_lined_up_in(it, area) and squares[..first].has(it[0]))
    }

    spec before_first = fleets
    for second in first + 1..squares.size {
      invariant every it: Fleet {
        fleets.has(it)
          == (before_first.has(it)
            or (is_lined_up_in(it, area)
              and it[0] == squares[first]
              and squares[..second].has(it[1])))
      }

      spec before_second = fleets
      for third in second + 1..squares.size {
        invariant every it: Fleet {
          fleets.has(it)
            == (before_second.has(it)
              or (is_lined_up_in(it, area)
                and it[0] == squares[first]
                and it[1] == squares[second]
                and squares[..third].has(it[2])))
        }

        fleets.push([squares[first], squares[second], squares[third]])
      }
    }
  }

  fleets
}

// The rules again, boat by boat, in the words of the brief.
pub proof fn boats_keep_the_rules(voyage: Voyage, hour: Hour, boat: Int, other: Int) {
  require 0 <= boat < boat_count and 0 <= other < boat_count and boat != other

  spec now = voyage.fleets[hour]
  claim now[boat] != now[other]
  claim if hour > 0 { is_move(voyage.fleets[hour - 1][boat], now[boat]) }
  claim if hour > 0 {
    not (voyage.fleets[hour - 1][boat] == now[other]
      and voyage.fleets[hour - 1][other] == now[boat])
  }
}

// And there's no other rule. If a Voyage asked for more than the brief does, a claim about every
// voyage would miss some, and a puzzle could have a second answer.
pub proof fn lawful_tracks_make_a_voyage(fleets: [Fleet; hour_count]) {
  require every hour in 0..hour_count {
    every boat in 0..boat_count {
      every other in 0..boat { fleets[hour][boat] != fleets[hour][other] }
    }
  }

  require every hour in 1..hour_count {
    every boat in 0..boat_count {
      is_move(fleets[hour - 1][boat], fleets[hour][boat]) and every other in 0..boat {
        not (fleets[hour - 1][boat] == fleets[hour][other]
          and fleets[hour - 1][other] == fleets[hour][boat])
      }
    }
  }

  claim Voyage.of(fleets) is not none
}

// The boats in an area are within its reach an hour later, and were an hour before.
pub proof fn boats_stay_in_reach(voyage: Voyage, hour: Hour, beside: Hour, area: Area) {
  require (hour - beside).abs() == 1
  claim count_in(voyage.fleets[beside], area.reach()) >= count_in(voyage.fleets[hour], area)
}
