// Searches for a second voyage that would fit if one report were lost. Finding one shows that the
// report is needed, however clever the clerk is.
import ./carry
import ./evidence { Evidence, Report }
import ./grid { Area }
import ./voyage { Charts, Fleet, Hour, Voyage, fleets_in, hour_count, next_fleets, squares_under }

type Search {
  open: Charts,
  // The reports that the voyage has to match, for each hour.
  reports: List<List<Report>>,
  lost: Report,
  fleets: [Fleet; hour_count] = [[0, 1, 2]; hour_count],
  // Positions that have been tried. What can follow one doesn't depend on how the boats got there.
  tried: Set<(Hour, Area)> = Set(),
}

// Returns a voyage that stays in the fog, and matches every report but the lost one.
pub fn without(evidence: Evidence, lost: Report) -> Voyage? {
  others = evidence.reports.filter(report => report != lost)
  var open = evidence.fog
  for report in others {
    if report.boats == 0 {
      open[report.hour] = open[report.hour].minus(report.buoy.squares())
    }
  }

  var search = Search {
    open: carry.both_ways(open),
    reports: List.filled_by(hour_count, hour => others.filter(report => report.hour == hour)),
    lost,
  }

  for fleet in fleets_in(search.open[0]) {
    if search.go_on(0, fleet) { return Voyage.of(search.fleets) }
  }

  none
}

// Puts the boats here at this hour, and returns whether the rest of the night can be filled in.
fn Search.go_on(edit self, hour: Hour, fleet: Fleet) -> Bool {
  if @lost.hour == hour and @lost.matches(fleet) { return false }
  if not @reports[hour].all(report => report.matches(fleet)) { return false }
  if @tried.has((hour, squares_under(fleet))) { return false }

  @tried.add((hour, squares_under(fleet)))
  @fleets[hour] = fleet
  if hour == hour_count - 1 { return true }
  for next in next_fleets(fleet, @open[hour + 1]) {
    if @go_on(hour + 1, next) { return true }
  }

  false
}
