// A larger chart that plays the night through, so that the fog can be seen to drift.
import icons { Icon }
import ./fog { land_around }
import ./game
import ./grid { name_of }
import ./history
import ./night { hour_name }
import ./scenery { Coast, Fog, center_x, center_y, chart_width }
import ./smugglers { Tracks }
import ./symbols { Boat }
import ./tonight
import ./voyage { Hour, hour_count }

const time_per_hour = 1s

pub view Lookout() {
  var hour: Hour = 0

  action play() {
    restart if running

    for next in 0..hour_count {
      @hour = next
      await sleep(time_per_hour)
    }
  }

  fn show(chosen: Int) {
    play.stop()
    @hour = Hour.of(chosen) else return
  }

  // The night plays by itself when it's opened and when it's solved. In between, this follows the
  // marks.
  task follow_the_game {
    restart on history.saved_draft

    if game.has_marks and not game.is_solved {
      show(history.marked_hour)
    } else if Window.matches_media("(prefers-reduced-motion: reduce)") {
      show(if game.is_solved { hour_count - 1 } else { 0 })
    } else {
      play()
    }
  }

  <section class="lookout" aria-label="The view from the lookout">
    <Harbor hour={@hour}/>
    <div class="controls">
      <button
        class="ghost icon"
        aria-label={if play.running { "Pause" } else { "Play the night" }}
        on.click={if play.running { play.stop() } else { play() }}
      >
        <Icon name={if play.running { icons.pause } else { icons.play }}/>
      </button>
      <input
        type="range"
        aria-label="Hour"
        aria-valuetext={hour_name(@hour)}
        min="0"
        max={hour_count - 1}
        value={Int(@hour)}
        on.input={show(value)}
      />
      <span class="clock">{hour_name(@hour)}</span>
    </div>
  </section>
}

view Harbor(hour: Hour) {
  banks = tonight.puzzle.evidence.fog

  <div class="window">
    <Coast land={land_around(banks)}/>
    <Fog bank={banks[hour]} thick={game.thick_fog(hour)} pencilled={game.overlay.pencilled(hour)}/>
    if game.is_solved {
      <Tracks voyage={game.shown_voyage} hour={hour}/>
    } else {
      <svg viewBox="0 0 {chart_width} {chart_width}" aria-hidden="true">
        for square in game.survey.sheet.boats[hour].squares() {
          <g
            class="marked"
            data-square={name_of(square)}
            transform="translate({center_x(square)} {center_y(square)})"
          >
            <Boat is_pencil={game.overlay.pencil_marks(hour).has(square)}/>
          </g>
        }
      </svg>
    }
  </div>
}
