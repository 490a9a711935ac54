// The sentences that explain a chart to the player.
import ./grid { Square, name_of }
import ./night { hour_name }
import ./sheet { Look }
import ./voyage { Hour }

pub fn place(hour: Hour, square: Square) -> Text { "{name_of(square)} at {hour_name(hour)}" }

// Says why a square takes no mark. Returns none if it does take one.
pub fn why_clear(look: Look, hour: Hour, square: Square) -> Text? {
  here = place(hour, square)
  match look {
    :fog | :cross | :boat | :stranded => none
    :water => "There was no fog over {here}, so no boat was there."
    :spare => "All three boats are marked elsewhere, so {here} is clear."
    :no_way_in => "No boat could have reached {here} from what's left at {hour_name(hour - 1)}."
    :no_way_out => "A boat on {here} would have had nowhere to go at {hour_name(hour + 1)}."
  }
}
