// The three boats, once they've been found.
import ./grid { Square, name_of }
import ./night { Night }
import ./scenery { center_x, center_y, chart_width }
import ./symbols { Boat }
import ./voyage { Hour, Voyage, hour_count }

// Each wake is shifted a little, so that one doesn't hide another in the same channel.
table Smuggler | label: Str | color: Literal | shift: Int {
  curlew       | "Curlew"   | "#ff9678"      | -11
  samphire     | "Samphire" | "#6fe3c1"      | 0
  nightjar     | "Nightjar" | "#c9b0ff"      | 11
}

const cargoes: List<Text> = ["brandy", "lace", "tea", "tobacco", "silk", "gin", "rum"]

fn Smuggler.square_at(self, voyage: Voyage, hour: Hour) -> Square { voyage.fleets[hour][Int(self)] }

// Draws the boats at one hour, with the way that each has come.
pub view Tracks(voyage: Voyage, hour: Hour) {
  <svg class="tracks" viewBox="0 0 {chart_width} {chart_width}" aria-hidden="true">
    for smuggler in Smuggler.all {
      <Wake smuggler={smuggler} voyage={voyage} hour={hour}/>
    }
    for smuggler in Smuggler.all {
      square = smuggler.square_at(voyage, hour)
      <g
        class="smuggler {smuggler.name}"
        data-square={name_of(square)}
        style.color={smuggler.color}
        style.translate="{center_x(square)}px {center_y(square)}px"
      >
        <Boat/>
      </g>
    }
  </svg>
}

view Wake(smuggler: Smuggler, voyage: Voyage, hour: Hour) {
  start = smuggler.square_at(voyage, 0)

  <g
    class="wake {smuggler.name}"
    style.color={smuggler.color}
    transform="translate({smuggler.shift} {smuggler.shift})"
  >
    <circle cx={center_x(start)} cy={center_y(start)} r="11"/>
    for leg in 1..hour_count {
      (from, to) = (smuggler.square_at(voyage, leg - 1), smuggler.square_at(voyage, leg))
      <path
        class.sailed={leg <= hour}
        pathLength="1"
        d="M{center_x(from)} {center_y(from)}L{center_x(to)} {center_y(to)}"
      />
    }
  </g>
}

// Lists each boat's track in words.
pub view Manifest(voyage: Voyage, night: Night) {
  <ul class="manifest">
    for smuggler in Smuggler.all {
      cargo = cargoes[(night.number * Smuggler.all.size + Int(smuggler)) % cargoes.size]
      track = List.filled_by(hour_count, hour => name_of(smuggler.square_at(voyage, hour)))
      <li>
        <span><b style.color={smuggler.color}>{smuggler.label}</b>", with {cargo}"</span>
        <span class="route">{track.join(" → ")}</span>
      </li>
    }
  </ul>
}
