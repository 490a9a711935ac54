// The nights that there are to solve.
import ./solver { Technique }
import ./voyage { Hour }

// Thicker weather has more fog, and can't be solved without a harder technique.
pub table Weather | label: Str | fog_size: Size | technique: Technique {
  haze            | "Haze"     | 10             | :counting
  mist            | "Mist"     | 13             | :comparing
  murk            | "Murk"     | 15             | :accounting
}

pub const nights_per_weather = 30
pub type NightNumber = Int where 1 <= it <= nights_per_weather

pub data Night { weather: Weather, number: NightNumber }

pub fn Night.title(self) -> Text { "{@weather.label}, night {@number}" }

pub fn all_nights() -> List<Night> {
  var nights = List<Night>()
  for weather in Weather.all {
    for number in 1..=nights_per_weather { nights.push(Night { weather, number }) }
  }

  nights
}

pub const first_night = Night { weather: :haze, number: 1 }

// Returns a name such as "mist-12", for an address or for saving.
pub fn Night.slug(self) -> Text { "{@weather.name}-{@number}" }

pub fn Night.from_slug(slug: Str) -> Night? {
  (weather, number) = slug.cut('-')
  Night {
    weather: try Weather.from_name(weather),
    number: try NightNumber.of(try (try number).to_int()),
  }
}

// So no two nights share an address, or an entry in the logbook.
pub proof fn slugs_read_back() {
  claim every night: Night { Night.from_slug(night.slug()) == night }
}

const hour_names: List<Text> = ["11 pm", "midnight", "1 am", "2 am", "3 am", "4 am"]

pub fn hour_name(hour: Hour) -> Str { hour_names[hour] }

test "a slug reads back" (night: Night) { expect Night.from_slug(night.slug()) == night }
expect Night.from_slug(each("", "mist", "mist-0", "mist-31", "rain-2", "mist-x")) is none
