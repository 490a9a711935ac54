// One hour's chart.
import ./evidence { Report }
import ./fog { land_around }
import ./game
import ./grid { column_letter, everywhere, nowhere, side }
import ./history
import ./marking
import ./night { hour_name }
import ./pen { Spot }
import ./scenery { Coast, Fog }
import ./smugglers { Tracks }
import ./square_button { SquareButton }
import ./symbols { Tile }
import ./tonight
import ./trouble { standing_of }
import ./voyage { Hour, boat_count }

pub view Chart(hour: Hour) {
  evidence = tonight.puzzle.evidence

  <section
    class="chart"
    class.in-pencil={game.is_in_pencil}
    class.troubled={game.warning?.hour() == hour}
    id="chart-{hour}"
    aria-label="Chart for {hour_name(hour)}"
    style.--ripple="{(hour - history.marked_hour).abs() * 140}ms"
  >
    <header><h2>{hour_name(hour)}</h2><BoatCount hour={hour}/></header>
    <div class="letters" aria-hidden="true">
      for column in 0..side { <span>{column_letter(column)}</span> }
    </div>
    <div class="numbers" aria-hidden="true">
      for row in 1..=side { <span>"{row}"</span> }
    </div>
    <div class="map">
      <Coast land={land_around(evidence.fog)}/>
      <Fog
        bank={evidence.fog[hour]}
        thick={game.thick_fog(hour)}
        pencilled={game.overlay.pencilled(hour)}
      />
      if game.is_solved { <Tracks voyage={game.shown_voyage} hour={hour}/> }
      <Squares hour={hour}/>
      for buoy in evidence.buoys() key buoy.name() {
        <div
          class="mooring"
          style.left="{percent(buoy.column + 1)}%"
          style.top="{percent(buoy.row + 1)}%"
        >
          if evidence.report_from(buoy, hour) is some(report) { <BuoyLight report={report}/> }
        </div>
      }
    </div>
  </section>
}

view BoatCount(hour: Hour) {
  found = game.survey.board.certain[hour].size()
  inked = game.overlay.inked.board.certain[hour].size()
  in_pencil = if found > inked { ", {found - inked} in pencil" } else { "" }

  <span class="count" role="img" aria-label="{found} of {boat_count} boats marked{in_pencil}">
    for boat in 0..boat_count {
      <span class.found={boat < found}><Tile look={:boat} is_pencil={inked <= boat < found}/></span>
    }
  </span>
}

view Squares(hour: Hour) {
  live targets = game.ringed(hour)
  live grounds = game.advice?.grounds(hour, game.survey.board) else nowhere
  live in_reach = if game.is_solved { nowhere } else { pen.in_reach(hour) }
  live pencilled = game.overlay.pencilled(hour)

  <div class="squares">
    for square in everywhere.squares() {
      <SquareButton
        spot={Spot { hour, square }}
        is_target={@targets.has(square)}
        is_ground={@grounds.has(square)}
        is_in_reach={@in_reach.has(square)}
        is_pencil={@pencilled.has(square)}
      />
    }
  </div>
}

fn percent(line: Int) -> F64 { F64(line) * 100.0 / F64(side) }

view BuoyLight(report: Report) {
  live standing = standing_of(report, game.survey.board)

  <button
    class="plain buoy"
    class.cited={game.advice?.cites(report) else false}
    data-standing={@standing.name}
    on.click={marking.press_buoy(report)}
    aria-label="Buoy {report.buoy.name()} at {hour_name(report.hour)}: {report.boats.with_noun("boat", "boats")}"
  >
    "{report.boats}"
  </button>
}
