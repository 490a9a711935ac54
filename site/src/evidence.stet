// What the clerk is given: where the fog lay, and what the buoys reported.
import ./grid { Area, Square, column_of, name_of, only, row_of, side }
import ./voyage { Charts, Fleet, Hour, Voyage, boat_count, count_in }

type Gap = Int where 0 <= it < side - 1

// A buoy is moored where four squares meet. The column and row are those of the north-west one.
pub data Buoy { column: Gap, row: Gap }

pub fn all_buoys() -> List<Buoy> {
  claim every buoy: Buoy { result.has(buoy) }

  var buoys = List<Buoy>()
  for row in 0..side - 1 {
    for column in 0..side - 1 { buoys.push(Buoy { column, row }) }
  }

  buoys
}

fn Buoy.north_west(self) -> Square { @row * side + @column }

// Returns the four squares that are beside the buoy.
pub fn Buoy.squares(self) -> Area {
  claim every square: Square {
    result.has(square)
      == (@column <= column_of(square) <= @column + 1 and @row <= row_of(square) <= @row + 1)
  }

  corner = @north_west()
  only(corner).plus(only(corner + 1)).plus(only(corner + side)).plus(only(corner + side + 1))
}

// Returns a name such as "B2–C3", from the squares on either side of it.
pub fn Buoy.name(self) -> Text {
  "{name_of(@north_west())}–{name_of(@north_west() + side + 1)}"
}

pub type BoatCount = Int where 0 <= it <= boat_count

pub data Report { hour: Hour, buoy: Buoy, boats: BoatCount }

pub fn report_on(voyage: Voyage, hour: Hour, buoy: Buoy) -> Report {
  Report { hour, buoy, boats: count_in(voyage.fleets[hour], buoy.squares()) }
}

pub fn Report.matches(self, fleet: Fleet) -> Bool {
  claim result == (fleet.count(square => @buoy.squares().has(square)) == @boats)

  count_in(fleet, @buoy.squares()) == @boats
}

pub fn Report.is_true_of(self, voyage: Voyage) -> Bool { @matches(voyage.fleets[@hour]) }

pub data Evidence { fog: Charts, reports: List<Report> }

// Whether the boats could have made this voyage, for all that the clerk has been told.
pub fn Evidence.allows(self, voyage: Voyage) -> Bool {
  voyage.stays_in(@fog) and @reports.all(report => report.is_true_of(voyage))
}

// Returns the buoys that have something to report at any hour.
pub fn Evidence.buoys(self) -> List<Buoy> {
  claim every report in @reports { result.has(report.buoy) }

  all_buoys().filter(buoy => @reports.any(report => report.buoy == buoy))
}

pub fn Evidence.report_from(self, buoy: Buoy, hour: Hour) -> Report? {
  @reports.first_where(report => report.buoy == buoy and report.hour == hour)
}
