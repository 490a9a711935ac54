// What the notes say once a night is solved.
import icons { Icon }
import ./evidence { Report }
import ./game
import ./smugglers { Manifest }
import ./wording { boats, reported }

pub view Verdict() {
  <h2 id="news">"The fog lifts"</h2>
  <div class="reasons" id="reasons">
    <Manifest voyage={game.puzzle.answer} night={game.tonight}/>
    <p>
      "You needed every one of the {game.puzzle.evidence.reports.size} reports. Click a buoy to see what it ruled out."
    </p>
  </div>
  if game.book.next_unsolved(game.tonight) is some(next) {
    <a class="button primary" href="?night={next.slug()}">
      "On to {next.title()}"<Icon name={icons.arrow_right}/>
    </a>
  } else {
    <p><strong>"That was the last night in the logbook. The harbor is quiet at last."</strong></p>
  }
}

// Tells of the voyage that only this report rules out.
pub view Alibi(report: Report) {
  counted = evidence.report_on(game.shown_voyage, report.hour, report.buoy).boats

  <h2 id="news">"If that buoy had been silent"</h2>
  <div class="reasons" id="reasons">
    <p>
      "{reported(report)}. The tracks on the charts now put {boats(counted)} there, but fit the fog and every other report."
    </p>
    <Manifest voyage={game.shown_voyage} night={game.tonight}/>
  </div>
  <button on.click={game.put_aside_away()}>"Back to the true tracks"</button>
}
