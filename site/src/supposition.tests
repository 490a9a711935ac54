import random
import ./night { Night, first_night }
import ./overlay { Step }
import ./samples { area, first_mist, guess_at, report, some_right_marks, some_steps }
import ./setter { puzzle_for }

fn offered(overlay: Overlay) -> List<Ending> {
  Ending.all.filter(ending => ink_after(ending, overlay) is not none)
}

fn on_first_mist(steps: [Step]) -> Overlay {
  Overlay.of(puzzle_for(first_mist).evidence, Sheet {}, steps)
}

test "the endings follow the guesses and the warning" {
  (boat, buoy) = (guess_at(2, "E5", :boat), Step.buoy(report(1, "D4", 0)))
  expect offered(on_first_mist([])) == [:drop_it]
  expect offered(on_first_mist([buoy])) == [:drop_it, :ink_it]
  expect offered(on_first_mist([boat])) == [:drop_it, :ink_it]
  expect offered(on_first_mist([boat, buoy])) == [:drop_it, :ink_the_opposite]
  expect offered(on_first_mist([guess_at(0, "C3", :boat), boat, buoy])) == [:drop_it]

  var crossed = Sheet {}
  crossed.write(2, area("E5"), :cross)
  expect ink_after(:ink_the_opposite, on_first_mist([boat, buoy])) == crossed
}

test "a warning that came before the guess is the ink's fault" {
  var ink = Sheet {}
  ink.write(0, area("E4"), :boat)
  evidence = puzzle_for(first_night).evidence
  (buoy, guess) = (Step.buoy(report(1, "D2", 3)), guess_at(5, "B3", :boat))
  expect finding_of(Overlay.of(evidence, ink, [])) == :no_marks
  expect finding_of(Overlay.of(evidence, ink, [buoy])) == :ink_is_wrong
  expect finding_of(Overlay.of(evidence, ink, [buoy, guess])) == :ink_is_wrong
}

test "right ink is never blamed, and is still right after Ink the opposite" {
  set_time_limit(120s)
  puzzle = puzzle_for(Night { weather: each(:haze, :mist, :murk), number: each(1, 17) })
  var opposites = 0
  for seed in 0..300 {
    ink = some_right_marks(puzzle, u32(seed))
    overlay = Overlay.of(puzzle.evidence, ink, some_steps(puzzle, u32(seed + 300)))
    expect finding_of(overlay) != :ink_is_wrong
    after = ink_after(:ink_the_opposite, overlay) else continue
    expect after.is_right(puzzle.answer) and after != ink
    opposites += 1
  }

  expect opposites >= 5
}

test "guesses inside guesses never lead to wrong ink, even if a saved step goes missing" {
  set_time_limit(120s)
  puzzle = puzzle_for(Night { weather: each(:haze, :mist, :murk), number: each(1, 17) })
  var pencilled = 0, inked = 0
  for seed in 0..300 {
    var rng = random.new(u32(seed))
    ink = some_right_marks(puzzle, u32(seed))
    var overlay = Overlay.of(puzzle.evidence, ink, [])
    for round in 0..6 {
      var steps = overlay.steps + some_steps(puzzle, u32(seed * 6 + round))
      if finding_of(overlay) is :something_is_wrong(_) {
        steps = overlay.steps_with_opposite()
        pencilled += 1
      }

      if not steps.is_empty() and rng.chance(0.3) { _ = steps.remove(rng.below(steps.size)) }
      overlay = Overlay.of(puzzle.evidence, ink, steps)
      expect finding_of(overlay) != :ink_is_wrong
      after = ink_after(:ink_the_opposite, overlay) else continue
      expect after.is_right(puzzle.answer)
      inked += Int(steps.any(step => step is :opposite(_)))
    }
  }

  expect pencilled >= 50 and inked >= 5
}
