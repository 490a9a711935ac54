// Carries what's been ruled out on one chart to the charts before and after it.
import ./voyage { Charts, Hour, Voyage, boats_stay_in_reach, hour_count, is_in }

pub fn are_inside(narrow: Charts, wide: Charts) -> Bool {
  every hour in 0..hour_count { narrow[hour].is_inside(wide[hour]) }
}

// Takes away each square that no boat could have reached from the hour before.
pub fn forward(charts: Charts) -> Charts {
  claim every voyage: Voyage {
    if voyage.stays_in(charts) { voyage.stays_in(result) }
  }

  claim result[0] == charts[0]
  claim every hour in 1..hour_count {
    result[hour] == charts[hour].within(result[hour - 1].reach())
  }

  var narrowed = charts
  for hour in 1..hour_count {
    proof step_keeps_boats(narrowed, hour - 1, hour)
    narrowed[hour] = narrowed[hour].within(narrowed[hour - 1].reach())
  }

  narrowed
}

// Takes away each square from which a boat would have had nowhere to go.
pub fn backward(charts: Charts) -> Charts {
  claim every voyage: Voyage {
    if voyage.stays_in(charts) { voyage.stays_in(result) }
  }

  claim result[hour_count - 1] == charts[hour_count - 1]
  claim every hour in 1..hour_count {
    result[hour - 1] == charts[hour - 1].within(result[hour].reach())
  }

  var narrowed = charts
  for hour in reverse 1..hour_count {
    proof step_keeps_boats(narrowed, hour, hour - 1)
    narrowed[hour - 1] = narrowed[hour - 1].within(narrowed[hour].reach())
  }

  narrowed
}

pub fn both_ways(charts: Charts) -> Charts {
  // It never removes a true position, whatever the truth is.
  claim every voyage: Voyage {
    if voyage.stays_in(charts) { voyage.stays_in(result) }
  }

  // It never brings a square back.
  claim are_inside(result, charts)

  // It leaves nothing more to carry, since each square that's left has a way in and a way out.
  claim every hour in 1..hour_count {
    result[hour].is_inside(result[hour - 1].reach())
      and result[hour - 1].is_inside(result[hour].reach())
  }

  backward(forward(charts))
}

proof fn step_keeps_boats(charts: Charts, from: Hour, to: Hour) {
  require (from - to).abs() == 1
  claim every voyage: Voyage {
    if voyage.stays_in(charts) { is_in(voyage.fleets[to], charts[from].reach()) }
  } by {
    boats_stay_in_reach(voyage, from, to, charts[from])
  }
}
