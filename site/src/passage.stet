// Whether three boats can get from one chart to the next without getting in each other's way.
import ./grid { Area, Square }
import ./tracks { boat_on }
import ./voyage { Fleet, are_apart, can_sail_to, fleets_in, is_in, next_fleets, squares_under }

pub spec fn has_passage(now: Area, next: Area) -> Bool {
  any before: Fleet {
    any after: Fleet {
      are_apart(before) and is_in(before, now) and can_sail_to(before, after, next)
    }
  }
}

pub fn is_blocked(now: Area, next: Area) -> Bool {
  claim result == not has_passage(now, next)

  fleets = fleets_in(now)
  for at, fleet in fleets {
    invariant every tried in fleets[..at] {
      every after: Fleet { not can_sail_to(tried, after, next) }
    }

    if not next_fleets(fleet, next).is_empty() { return false }
  }

  // Only boats in reading order were tried, which loses nothing.
  prove every before: Fleet {
    every after: Fleet {
      not (are_apart(before) and is_in(before, now) and can_sail_to(before, after, next))
    }
  } by {
    if are_apart(before) and is_in(before, now) and can_sail_to(before, after, next) {
      prove fleets.has(lined_up(before))
      any_order_will_do(before, after, lined_up(before), next)
    }
  }

  true
}

spec fn lined_up(fleet: Fleet) -> Fleet {
  claim if are_apart(fleet) { result[0] < result[1] < result[2] }
  claim is_in(result, squares_under(fleet))

  spec (low, high) = (min(fleet[0], fleet[1]), max(fleet[0], fleet[1]))
  if fleet[2] < low { return [fleet[2], low, high] }
  if fleet[2] < high { [low, fleet[2], high] } else { [low, high, fleet[2]] }
}

// If the boats on three squares can sail on, it doesn't matter which of them is which.
pub proof fn any_order_will_do(before: Fleet, after: Fleet, shuffled: Fleet, next: Area) {
  require are_apart(before) and can_sail_to(before, after, next)
  require are_apart(shuffled) and is_in(shuffled, squares_under(before))
  claim can_sail_to(shuffled, moved_alike(before, after, shuffled), next)
}

// Moves each boat of `shuffled` as the boat on the same square of `before` moved.
pub spec fn moved_alike(before: Fleet, after: Fleet, shuffled: Fleet) -> Fleet {
  [
    after[boat_on(before, shuffled[0])],
    after[boat_on(before, shuffled[1])],
    after[boat_on(before, shuffled[2])],
  ]
}
