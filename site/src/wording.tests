import random
import ./damage { bound }
import ./grid { everywhere, only }
import ./hint { forced_by }
import ./night { Night }
import ./proofreader { proofread_reason, proofread_shrug }
import ./samples { report, some_right_marks, square }
import ./setter { puzzle_for }
import ./sheet { Mark, Sheet, Survey }

test "each trouble names its own hour and place" {
  expect trouble_text(:too_many_boats(0))
    == "There were only three boats, and you've marked more at 11 pm."
  expect trouble_text(:too_few_squares(5, 2)) == "The chart for 4 am has room for only two boats."
  expect trouble_text(:too_few_squares(0, 0))
    == "Those marks leave no way through the night for any boat."
  expect trouble_text(:stranded(2, square("B5")))
    == "The boat on B5 at 1 am is stranded. No track runs through it."
  expect trouble_text(:crowded_buoy(report(3, "A2", 0)))
    == "At 2 am the buoy at A2–B3 counted no boats, but you've marked more beside it."
  expect trouble_text(:hemmed_buoy(report(4, "C5", 1)))
    == "At 3 am the buoy at C5–D6 counted one boat, but too many of the last three squares are beside it."
  expect trouble_text(:no_passage(1))
    == "The boats can't get from midnight to 1 am without sharing a square."
}

// That each look is true of the charts is proved, which leaves its words.
test "the reason for a cleared square names its own hour, and the right one beside it" {
  hours = ["11 pm", "midnight", "1 am", "2 am", "3 am", "4 am"]
  for hour, now in hours {
    expect why_clear(:water, hour, square("B5"), 3)
      == "There was no fog over B5 at {now}, so no boat was there."
    expect why_clear(:spare, hour, square("B5"), 3)
      == "All three boats are marked elsewhere, so B5 at {now} is clear."
    if hour == 0 { continue }
    expect why_clear(:no_way_in, hour, square("B5"), 3)
      == "No boat could have reached B5 at {now} from what's left at {hours[hour - 1]}."
    expect why_clear(:no_way_out, hour - 1, square("B5"), 3)
      == "A boat on B5 at {hours[hour - 1]} would have had nowhere to go at {now}."
  }
}

expect Look.all.map(look => "{look.name}: {look.description}") == [
  "water: no fog",
  "fog: fog",
  "cross: crossed out",
  "boat: boat",
  "stranded: stranded boat",
  "no_way_in: no way in",
  "no_way_out: no way out",
  "spare: all boats are elsewhere",
]

test "the reason for a cleared square is true over any marks, right or wrong" (
  night: Night,
  seed: u32,
) {
  set_time_limit(120s)
  puzzle = puzzle_for(night)
  var rng = random.new(seed), sheet = Sheet {}
  share = rng.float() / 2.0
  for hour, bank in puzzle.evidence.fog {
    for marked in bank.squares() {
      if rng.chance(share) { sheet.write(hour, only(marked), Mark.all[rng.below(2)]) }
    }
  }

  survey = Survey.of(puzzle.evidence.fog, sheet)
  for hour in 0..6 {
    for clicked in everywhere.squares() {
      reason =
        why_clear(survey.look(hour, clicked), hour, clicked, sheet.boats[hour].size()) else continue
      proofread_reason(reason, puzzle, survey)
    }
  }
}

test "a buoy that says that it forces nothing is right" (night: Night, seed: u32) {
  set_time_limit(120s)
  puzzle = puzzle_for(night)
  survey = Survey.of(puzzle.evidence.fog, some_right_marks(puzzle, seed))
  for clicked in puzzle.evidence.reports {
    if forced_by(clicked, survey.board, puzzle.evidence) is none {
      proofread_shrug(forces_nothing(clicked), puzzle, survey)
    }
  }
}

test "what's said of a damaged logbook names every night that's known to be lost" {
  (entries, said) = each(
    (`"haze-3":7`, "The logbook couldn't be read, so no night is begun. It had Haze 3 in it."),
    (
      `"haze-1":{},"hzae-3":7`,
      "Part of the logbook couldn't be read. Any night in that part is not begun.",
    ),
    (
      `"haze-1":{},"haze-3":7`,
      "The logbook was damaged. Haze 3 couldn't be read, so it's not begun.",
    ),
    (
      `"murk-30":7,"haze-1":{},"haze-3":7`,
      "The logbook was damaged. Haze 3 and Murk 30 couldn't be read, so they're not begun.",
    ),
  )
  expect Salvage.of(bound([entries])).map(it => what_was_lost(it)) == said
}
