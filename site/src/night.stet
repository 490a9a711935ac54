// The nights that there are to solve.
import ./solver { Technique }

// Thicker weather has more fog, and can't be solved without a harder technique.
pub table Weather | label: Str | fog_size: Size | technique: Technique {
  haze            | "Haze"     | 10             | :counting
  mist            | "Mist"     | 13             | :comparing
  murk            | "Murk"     | 15             | :accounting
}

pub const nights_per_weather = 30
pub type NightNumber = Int where 1 <= it <= nights_per_weather

pub data Night { weather: Weather, number: NightNumber }

pub fn Night.title(self) -> Text { "{@weather.label}, night {@number}" }

pub fn all_nights() -> List<Night> {
  var nights = List<Night>()
  for weather in Weather.all {
    for number in 1..=nights_per_weather { nights.push(Night { weather, number }) }
  }

  nights
}
