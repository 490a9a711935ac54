// The sentences that explain a chart or the logbook to the player.
import ./evidence { Report }
import ./grid { Square, name_of }
import ./night { hour_name }
import ./overlay { Guess }
import ./salvage { Salvage }
import ./sheet { Look }
import ./supposition { Finding }
import ./trouble { Trouble }
import ./voyage { Hour, boat_count }

pub fn place(hour: Hour, square: Square) -> Text { "{name_of(square)} at {hour_name(hour)}" }

// Says why a square takes no mark, on a chart with this many boats marked. Returns none if it does
// take one.
pub fn why_clear(look: Look, hour: Hour, square: Square, marked: Int) -> Text? {
  claim (result is none) == (look is :fog | :cross | :boat | :stranded)

  here = place(hour, square)
  match look {
    :fog | :cross | :boat | :stranded => none
    :water => "There was no fog over {here}, so no boat was there."
    :spare if marked > boat_count =>
      "More than three boats are marked elsewhere, so {here} is clear."
    :spare => "All three boats are marked elsewhere, so {here} is clear."
    :no_way_in => "No boat could have reached {here} from what's left at {hour_name(hour - 1)}."
    :no_way_out => "A boat on {here} would have had nowhere to go at {hour_name(hour + 1)}."
  }
}

pub fn is_ink(hour: Hour, square: Square) -> Text {
  "{place(hour, square)} is ink, which pencil can't change."
}

// Joins words as in "A1, B1 and B2".
pub fn listed(words: [Text], conjunction: Str = "and") -> Text {
  match words {
    [] => ""
    [word] => word
    else => "{words[..words.size - 1].join(", ")} {conjunction} {words[words.size - 1]}"
  }
}

pub fn number(count: Int) -> Str {
  match count {
    0 => "no"
    1 => "one"
    2 => "two"
    else => "three"
  }
}

pub fn boats(count: Int) -> Text {
  "{number(count)} {if count == 1 { "boat" } else { "boats" }}"
}

// Says what a buoy reported, without a full stop.
pub fn reported(report: Report) -> Text {
  "At {hour_name(report.hour)} the buoy at {report.buoy.name()} counted {boats(report.boats)}"
}

pub fn forces_nothing(report: Report) -> Text {
  "{reported(report)} in the four squares around it. By itself, that forces no new mark on those squares."
}

pub fn trouble_text(trouble: Trouble) -> Text {
  match trouble {
    :too_many_boats(hour) =>
      "There were only three boats, and you've marked more at {hour_name(hour)}."
    :too_few_squares(_, 0) => "Those marks leave no way through the night for any boat."
    :too_few_squares(hour, left) =>
      "The chart for {hour_name(hour)} has room for only {boats(left)}."
    :stranded(hour, square) =>
      "The boat on {place(hour, square)} is stranded. No track runs through it."
    :crowded_buoy(report) => "{reported(report)}, but you've marked more beside it."
    :starved_buoy(report) => "{reported(report)}, but there isn't enough fog left beside it."
    :hemmed_buoy(report) =>
      "{reported(report)}, but too many of the last three squares are beside it."
    :no_passage(hour) => "The boats can't get from {hour_name(hour)} to {hour_name(hour + 1)} without sharing a square."
  }
}

pub fn guess_text(guess: Guess) -> Text {
  "{if guess.mark == :boat { "A boat" } else { "A cross" }} on {place(guess.hour, guess.square)}"
}

pub fn finding_text(finding: Finding) -> Text {
  match finding {
    :no_marks => "Make a guess, and follow it with the buoys. Your ink stays as it is, and Drop it takes you back."
    :holds_so_far =>
      "There's no warning so far, though that doesn't prove that the pencil is right."
    :all_fits => "It all fits. Every chart is down to three squares, and Ink it lifts the fog."
    :ink_is_wrong =>
      "There was a warning before any guess, so some ink is wrong. Drop the pencil to mend it."
    :guess_is_wrong(guess) => "So if your ink is right, there was {if guess.mark == :boat { "no" } else { "a" }} boat on {place(guess.hour, guess.square)}."
    :something_is_wrong(last) => "Your guesses and the ink can't all be right. Pencil the opposite will mark a {last.mark.opposite().name} on {place(last.hour, last.square)}."
  }
}

pub fn what_was_lost(salvaged: Salvage) -> Text {
  nights = listed(salvaged.lost.map(it => "{it.weather.label} {it.number}"))
  known = match (salvaged.book.is_empty(), salvaged.lost.size) {
    (true, 0) => "The logbook couldn't be read, so no night is begun."
    (true, _) => "The logbook couldn't be read, so no night is begun. It had {nights} in it."
    (false, 0) => "Part of the logbook couldn't be read. Any night in that part is not begun."
    (false, 1) => "The logbook was damaged. {nights} couldn't be read, so it's not begun."
    (false, _) => "The logbook was damaged. {nights} couldn't be read, so they're not begun."
  }

  if not salvaged.is_cut_short { return known }
  missing = if salvaged.lost.is_empty() {
    "nights may be missing"
  } else {
    "other nights may be missing too"
  }

  "{known} The saved text was cut short, so {missing}."
}
