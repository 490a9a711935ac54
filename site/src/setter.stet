// Sets the puzzle for a night. It tries fogs and voyages at random until one passes every check.
import random { Rng }
import ./evidence { Evidence, Report, all_buoys, report_on }
import ./fog { roll_in, splits_and_rejoins }
import ./grid { area_of }
import ./night { Night, Weather }
import ./puzzle { Puzzle }
import ./rival
import ./tracks { joins_up_one_way }
import ./voyage { Charts, Fleet, Voyage, boat_count, count_in, fleets_in, hour_count, next_fleets }

// A night always gets the same puzzle, so saved marks and shared links go on making sense.
pub fn puzzle_for(night: Night) -> Puzzle {
  var rng = random.stream(night.number, Int(night.weather))
  loop {
    if attempt(edit rng, night.weather) is some(puzzle) { return puzzle }
  }
}

fn attempt(edit rng: Rng, weather: Weather) -> Puzzle? {
  banks = roll_in(edit rng, weather.fog_size)
  if not splits_and_rejoins(banks) { return none }
  answer = try sail(edit rng, banks)
  if not is_lively(answer, banks) or not joins_up_one_way(answer) { return none }

  var evidence = Evidence { fog: banks, reports: every_report(edit rng, banks, answer) }
  rivals = drop_spare_reports(edit evidence)
  puzzle = try Puzzle.checked(evidence, answer, rivals)
  if puzzle.hardest == weather.technique { puzzle } else { none }
}

// Sails three boats through the fog at random. Returns none if they get boxed in.
fn sail(edit rng: Rng, banks: Charts) -> Voyage? {
  var fleets: [Fleet; hour_count] = [try rng.choice(fleets_in(banks[0])); hour_count]
  for hour in 1..hour_count {
    choices = next_fleets(fleets[hour - 1], banks[hour])
    weights = choices.map(next => eagerness(fleets[..hour], next))
    fleets[hour] = choices[try rng.weighted(weights)]
  }

  Voyage.of(fleets)
}

// Smugglers have somewhere to be, so a move is likelier if it takes boats to new squares.
fn eagerness(so_far: [Fleet], next: Fleet) -> F64 {
  var weight = 1.0
  for boat in 0..boat_count {
    if so_far.all(fleet => fleet[boat] != next[boat]) { weight *= 5.0 }
  }

  weight
}

// Whether every boat gets about, and the boats part company when the fog does.
fn is_lively(answer: Voyage, banks: Charts) -> Bool {
  do_all_travel = every boat in 0..boat_count {
    area_of(answer.fleets.map(fleet => fleet[boat])).size() >= 4
  }

  do_they_part = any hour in 0..hour_count {
    banks[hour].pieces().count(piece => count_in(answer.fleets[hour], piece) > 0) > 1
  }

  do_all_travel and do_they_part
}

// Returns what every buoy in the fog would report. A buoy's reports are kept together, so that
// whole buoys are dropped first and those that are left tend to speak more than once.
fn every_report(edit rng: Rng, banks: Charts, answer: Voyage) -> List<Report> {
  var buoys = all_buoys(), reports = List<Report>()
  rng.shuffle(edit buoys)
  for buoy in buoys {
    for hour in 0..hour_count {
      // With only one square of fog beside it, a buoy would give that square away.
      if buoy.squares().within(banks[hour]).size() > 1 {
        reports.push(report_on(answer, hour, buoy))
      }
    }
  }

  reports
}

// Drops each report that the others make unnecessary. Returns a rival for each one that's kept.
fn drop_spare_reports(edit evidence: Evidence) -> List<Voyage> {
  var rivals = List<Voyage>()
  while evidence.reports.get(rivals.size) is some(report) {
    if rival.without(evidence, report) is some(found) {
      rivals.push(found)
    } else {
      _ = evidence.reports.remove(rivals.size)
    }
  }

  rivals
}
