// One hour's chart.
import ./evidence { Report }
import ./fog { land_around }
import ./game
import ./grid { column_letter, side }
import ./night { hour_name }
import ./scenery { Coast, Fog }
import ./voyage { Hour }

pub view Chart(hour: Hour) {
  evidence = game.puzzle.evidence

  <section class="chart" id="chart-{hour}" aria-label="Chart for {hour_name(hour)}">
    <header><h2>{hour_name(hour)}</h2></header>
    <div class="letters" aria-hidden="true">
      for column in 0..side { <span>{column_letter(column)}</span> }
    </div>
    <div class="numbers" aria-hidden="true">
      for row in 1..=side { <span>"{row}"</span> }
    </div>
    <div class="map">
      <Coast land={land_around(evidence.fog)}/>
      <Fog bank={evidence.fog[hour]} thick={game.survey.board.possible[hour]}/>
      for buoy in evidence.buoys() key buoy.name() {
        <div
          class="mooring"
          style.left="{percent(buoy.column + 1)}%"
          style.top="{percent(buoy.row + 1)}%"
        >
          if evidence.report_from(buoy, hour) is some(report) { <BuoyLight report={report}/> }
        </div>
      }
    </div>
  </section>
}

fn percent(line: Int) -> F64 { F64(line) * 100.0 / F64(side) }

view BuoyLight(report: Report) {
  <button
    class="plain buoy"
    aria-label="Buoy {report.buoy.name()} at {hour_name(report.hour)}: {report.boats.with_noun("boat", "boats")}"
  >
    "{report.boats}"
  </button>
}
