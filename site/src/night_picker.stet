// The logbook, which lists every night and how it went.
import icons { Icon }
import widgets/dialog
import ./night { Night, Weather, nights_per_weather }
import ./shelf
import ./tonight

table blurb(weather: Weather) -> Str {
  :haze => "Each step follows from a single clue."
  :mist => "At some point you'll have to weigh one clue against another."
  :murk => "At some point you'll have to add up clues to account for all three boats."
}

pub view NightPicker() {
  var is_open = false

  <button aria-haspopup="dialog" on.click={@is_open = true}>
    <Icon name={icons.book_open}/>{tonight.night.title()}<Icon name={icons.chevron_down}/>
  </button>
  if @is_open {
    <dialog.Dialog class="logbook" aria-label="Logbook" on.close={@is_open = false}>
      <header>
        <h2>"The logbook"</h2>
        <button class="ghost icon" aria-label="Close" on.click={@is_open = false}>
          <Icon name={icons.x}/>
        </button>
      </header>
      for weather in Weather.all { <Season weather={weather} on.choose={@is_open = false}/> }
      <p class="muted">
        "A solved night is lit, and has a star if you had no hints. Your marks are kept in this browser."
      </p>
    </dialog.Dialog>
  }
}

view Season(weather: Weather, on.choose) {
  nights = night.all_nights().filter(it => it.weather == weather)
  solved = nights.count(it => shelf.book.entry(it).was_solved)

  <section>
    <h3>{weather.label}<small>"{solved} of {nights_per_weather} solved"</small></h3>
    <p class="muted">{blurb(weather)}</p>
    <div class="nights">
      for each_night in nights key each_night.number {
        <NightLink to={each_night} on.choose={on.choose()}/>
      }
    </div>
  </section>
}

view NightLink(to: Night, on.choose) {
  outcome = shelf.book.entry(to).outcome()

  <a
    href="?night={to.slug()}"
    data-outcome={outcome.name}
    aria-label="{to.title()}, {outcome.description}"
    aria-current={if to == tonight.night { "page" }}
    on.click={on.choose()}
  >
    "{to.number}"
  </a>
}
