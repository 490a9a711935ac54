// What the notes say once a night is solved.
import icons { Icon }
import ./aside
import ./contents { Part }
import ./evidence { Report }
import ./game
import ./shelf
import ./smugglers { Manifest }
import ./tonight
import ./wording { boats, reported }

pub view Verdict() {
  <Account heading="The fog lifts">
    <Manifest voyage={tonight.puzzle.answer} night={tonight.night}/>
    <p>
      "You needed every one of the {tonight.puzzle.evidence.reports.size} reports. Click a buoy to see what it ruled out."
    </p>
  </Account>
  if shelf.book.next_unsolved(tonight.night) is some(next) {
    <a class="button primary" href="?night={next.slug()}">
      "On to {next.title()}"<Icon name={icons.arrow_right}/>
    </a>
  } else {
    <p><strong>"That was the last night in the logbook. The harbor is quiet at last."</strong></p>
  }
}

// Tells of the voyage that only this report rules out.
pub view Alibi(report: Report) {
  counted = evidence.report_on(game.shown_voyage, report.hour, report.buoy).boats

  <Account heading="If that buoy had been silent">
    <p>
      "{reported(report)}. The tracks on the charts now put {boats(counted)} there, but fit the fog and every other report."
    </p>
    <Manifest voyage={game.shown_voyage} night={tonight.night}/>
  </Account>
  <button on.click={aside.put_away()}>"Back to the true tracks"</button>
}

view Account(heading: Str, children: view()) {
  <h2 id={Part.lead}>{heading}</h2>
  <div class="details" id={Part.details}>children()</div>
}
