// Carries what's been ruled out on one chart to the charts before and after it.
import ./grid { Area, Square, is_move, only }
import ./voyage { Charts, Hour, Voyage, boats_stay_in_reach, hour_count, is_in }

pub fn are_inside(narrow: Charts, wide: Charts) -> Bool {
  every hour in 0..hour_count { narrow[hour].is_inside(wide[hour]) }
}

// Where one boat is at each hour.
pub type Track = [Square; hour_count]

pub spec fn can_sail(track: Track, charts: Charts) -> Bool {
  (every hour in 0..hour_count { charts[hour].has(track[hour]) })
    and every hour in 1..hour_count { is_move(track[hour - 1], track[hour]) }
}

// Whether a boat that's alone on the charts could pass through this square, and last the night.
pub spec fn is_on_a_track(charts: Charts, hour: Hour, square: Square) -> Bool {
  any track: Track { can_sail(track, charts) and track[hour] == square }
}

// Whether each square has a way in and a way out.
spec fn has_no_dead_ends(charts: Charts) -> Bool {
  every hour in 1..hour_count {
    charts[hour].is_inside(charts[hour - 1].reach())
      and charts[hour - 1].is_inside(charts[hour].reach())
  }
}

// Takes away each square that no boat could have reached from the hour before.
pub fn forward(charts: Charts) -> Charts {
  claim every voyage: Voyage {
    if voyage.stays_in(charts) { voyage.stays_in(result) }
  }

  claim result[0] == charts[0]
  claim every hour in 1..hour_count {
    result[hour] == charts[hour].within(result[hour - 1].reach())
  }

  var narrowed = charts
  for hour in 1..hour_count {
    proof step_keeps_boats(narrowed, hour - 1, hour)
    narrowed[hour] = narrowed[hour].within(narrowed[hour - 1].reach())
  }

  narrowed
}

// Takes away each square from which a boat would have had nowhere to go.
pub fn backward(charts: Charts) -> Charts {
  claim every voyage: Voyage {
    if voyage.stays_in(charts) { voyage.stays_in(result) }
  }

  claim result[hour_count - 1] == charts[hour_count - 1]
  claim every hour in 1..hour_count {
    result[hour - 1] == charts[hour - 1].within(result[hour].reach())
  }

  var narrowed = charts
  for hour in reverse 1..hour_count {
    proof step_keeps_boats(narrowed, hour, hour - 1)
    narrowed[hour - 1] = narrowed[hour - 1].within(narrowed[hour].reach())
  }

  narrowed
}

pub fn both_ways(charts: Charts) -> Charts {
  // It never removes a true position, whatever the truth is.
  claim every voyage: Voyage {
    if voyage.stays_in(charts) { voyage.stays_in(result) }
  }

  // It never brings a square back.
  claim are_inside(result, charts)

  // It leaves nothing more to carry, since each square that's left has a way in and a way out.
  claim every hour in 1..hour_count {
    result[hour].is_inside(result[hour - 1].reach())
      and result[hour - 1].is_inside(result[hour].reach())
  }

  backward(forward(charts))
}

// Carrying keeps a square exactly when some track runs through it.
pub proof fn keeps_just_the_tracks(charts: Charts, hour: Hour, square: Square) {
  spec carried = both_ways(charts)
  claim carried[hour].has(square) == is_on_a_track(charts, hour, square)

  prove every track: Track {
    if can_sail(track, charts) { carried[hour].has(track[hour]) }
  } by {
    keeps_track(charts, track)
  }

  if carried[hour].has(square) {
    spec track: Track = [
      walk(carried, hour, square, 0),
      walk(carried, hour, square, 1),
      walk(carried, hour, square, 2),
      walk(carried, hour, square, 3),
      walk(carried, hour, square, 4),
      walk(carried, hour, square, 5),
    ]
    prove can_sail(track, charts) and track[hour] == square
  }
}

proof fn keeps_track(charts: Charts, track: Track) {
  require can_sail(track, charts)
  claim can_sail(track, both_ways(charts))

  forward_keeps_track(charts, track, hour_count - 1)
  backward_keeps_track(forward(charts), track, 0)
}

proof fn forward_keeps_track(charts: Charts, track: Track, until: Hour) {
  require can_sail(track, charts)
  claim every hour in 0..=until { forward(charts)[hour].has(track[hour]) }

  if until > 0 { forward_keeps_track(charts, track, until - 1) }
}

proof fn backward_keeps_track(charts: Charts, track: Track, from: Hour) {
  require can_sail(track, charts)
  decreases hour_count - from
  claim every hour in from..hour_count { backward(charts)[hour].has(track[hour]) }

  if from < hour_count - 1 { backward_keeps_track(charts, track, from + 1) }
}

// Sails from a square to an earlier or a later hour, by any way that's open.
spec fn walk(charts: Charts, hour: Hour, square: Square, until: Hour) -> Square {
  decreases (until - hour).abs()
  claim if has_no_dead_ends(charts) and charts[hour].has(square) { charts[until].has(result) }

  if until == hour { return square }
  step_into(
    charts[until],
    walk(charts, hour, square, if until < hour { until + 1 } else { until - 1 }),
  )
}

spec fn step_into(area: Area, from: Square) -> Square {
  claim is_move(from, result) and is_move(result, from)
  claim if area.reach().has(from) { area.has(result) }

  only(from).reach().within(area).first() else from
}

proof fn step_keeps_boats(charts: Charts, from: Hour, to: Hour) {
  require (from - to).abs() == 1
  claim every voyage: Voyage {
    if voyage.stays_in(charts) { is_in(voyage.fleets[to], charts[from].reach()) }
  } by {
    boats_stay_in_reach(voyage, from, to, charts[from])
  }
}

pub proof fn keeps_the_narrower_inside(narrow: Charts, wide: Charts) {
  require are_inside(narrow, wide)
  claim are_inside(both_ways(narrow), both_ways(wide))

  prove every track: Track {
    if can_sail(track, narrow) { can_sail(track, wide) }
  }

  prove every hour: Hour {
    every square: Square {
      if both_ways(narrow)[hour].has(square) { both_ways(wide)[hour].has(square) }
    }
  } by {
    keeps_just_the_tracks(narrow, hour, square)

    // A track through the narrow charts is one through the wide charts too.
    keeps_just_the_tracks(wide, hour, square)
  }
}
