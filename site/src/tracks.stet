// Gets from the squares that had boats to the track of each boat.
import ./voyage {
  Fleet, Hour, Voyage, are_apart, boat_count, can_follow, hour_count, is_in, squares_under,
}

// Whether two voyages are the same but for the order of the boats. Each boat of one has a boat of
// the other that's on the same square all night.
pub spec fn has_same_tracks(one: Voyage, other: Voyage) -> Bool {
  every boat in 0..boat_count {
    any twin in 0..boat_count {
      every hour in 0..hour_count { one.fleets[hour][boat] == other.fleets[hour][twin] }
    }
  }
}

// The charts only show squares, and not which boat is which. So the squares have to leave just one
// way to tell who went where.
pub fn joins_up_one_way(voyage: Voyage) -> Bool {
  every hour in 1..hour_count {
    not has_second_reading(voyage.fleets[hour - 1], voyage.fleets[hour])
  }
}

fn has_second_reading(before: Fleet, after: Fleet) -> Bool {
  (a, b, c) = (after[0], after[1], after[2])
  can_follow(before, [a, c, b])
    or can_follow(before, [b, a, c])
    or can_follow(before, [b, c, a])
    or can_follow(before, [c, a, b])
    or can_follow(before, [c, b, a])
}

// If the squares join up in one way, any voyage over those squares has the same tracks.
pub proof fn squares_fix_tracks(other: Voyage, answer: Voyage) {
  require joins_up_one_way(answer)
  require every hour in 0..hour_count { other.boats_at(hour) == answer.boats_at(hour) }
  claim has_same_tracks(other, answer)

  prove every boat in 0..boat_count {
    any twin in 0..boat_count {
      every hour in 0..hour_count { other.fleets[hour][boat] == answer.fleets[hour][twin] }
    }
  } by {
    spec start = other.fleets[0][boat]
    spec twin = boat_on(answer.fleets[0], start)
    prove every hour in 0..hour_count { other.fleets[hour][boat] == answer.fleets[hour][twin] } by {
      twins_stay_together(other, answer, boat, twin, hour)
    }
  }
}

proof fn twins_stay_together(other: Voyage, answer: Voyage, boat: Int, twin: Int, until: Hour) {
  require joins_up_one_way(answer) and 0 <= boat < boat_count and 0 <= twin < boat_count
  require every hour in 0..hour_count { other.boats_at(hour) == answer.boats_at(hour) }
  require other.fleets[0][boat] == answer.fleets[0][twin]
  claim other.fleets[until][boat] == answer.fleets[until][twin]

  if until > 0 {
    twins_stay_together(other, answer, boat, twin, until - 1)
    one_reading(
      other.fleets[until - 1],
      other.fleets[until],
      answer.fleets[until - 1],
      answer.fleets[until],
      boat,
      twin,
    )
  }
}

proof fn one_reading(from: Fleet, to: Fleet, before: Fleet, after: Fleet, boat: Int, twin: Int) {
  require are_apart(from) and are_apart(to) and are_apart(before) and are_apart(after)
  require squares_under(from) == squares_under(before) and squares_under(to) == squares_under(after)
  require can_follow(from, to) and not has_second_reading(before, after)
  require 0 <= boat < boat_count and 0 <= twin < boat_count and from[boat] == before[twin]
  claim to[boat] == after[twin]

  // Taken in the order of `before`, the other boats' moves are a reading of `after`.
  prove is_in(before, squares_under(from)) and is_in(to, squares_under(after))

  spec a = to[boat_on(from, before[0])]
  spec b = to[boat_on(from, before[1])]
  spec c = to[boat_on(from, before[2])]
  prove are_apart([a, b, c]) and is_in([a, b, c], squares_under(after))
  prove can_follow(before, [a, b, c])
  only_reading(before, after, [a, b, c])
}

proof fn only_reading(before: Fleet, after: Fleet, reading: Fleet) {
  require are_apart(reading) and is_in(reading, squares_under(after))
  require can_follow(before, reading) and not has_second_reading(before, after)
  claim reading[0] == after[0] and reading[1] == after[1] and reading[2] == after[2]
}

pub spec fn boat_on(fleet: Fleet, square: Int) -> Int {
  if square == fleet[0] { 0 } else if square == fleet[1] { 1 } else { 2 }
}
