// Ways to write squares and voyages by name, for the other tests.
import random
import ./evidence { Buoy, Report }
import ./grid { Area, Square, area_of, only }
import ./night { Night }
import ./overlay { Guess, Step }
import ./puzzle { Puzzle }
import ./sheet { Mark, Sheet }
import ./voyage { Charts, Fleet, Hour, Voyage }

pub fn square(name: Str) -> Square { Int(name[1] - '1') * 6 + Int(name[0] - 'A') }

// Reads names such as "A1 B1 C4".
pub fn area(names: Str) -> Area { area_of(names.words().list().map(name => square(name))) }

pub fn names(squares: Area) -> Text { squares.squares().map(grid.name_of).join(" ") }

pub fn fleet(boats: Str) -> Fleet {
  words = boats.words().list()
  [square(words[0]), square(words[1]), square(words[2])]
}

pub fn charts(hours: [Str; 6]) -> Charts {
  [area(hours[0]), area(hours[1]), area(hours[2]), area(hours[3]), area(hours[4]), area(hours[5])]
}

pub fn try_voyage(hours: [Str; 6]) -> Voyage? {
  var fleets: [Fleet; 6] = [fleet(hours[0]); 6]
  for hour, boats in hours { fleets[hour] = fleet(boats) }
  Voyage.of(fleets)
}

// Reads a report from the buoy whose north-west square has this name.
pub fn report(hour: Hour, corner: Str, boats: Int) -> Report {
  Report { hour, buoy: Buoy { column: square(corner) % 6, row: square(corner) / 6 }, boats }
}

// Returns right marks on a random share of the fog, as a careful player might have made them.
pub fn some_right_marks(puzzle: Puzzle, seed: u32) -> Sheet {
  var rng = random.new(seed), sheet = Sheet {}
  share = rng.float()
  for hour, bank in puzzle.evidence.fog {
    for marked in bank.squares() {
      mark = if puzzle.answer.boats_at(hour).has(marked) { Mark.boat } else { Mark.cross }
      if rng.chance(share * share) { sheet.write(hour, only(marked), mark) }
    }
  }

  sheet
}

pub const first_mist = Night { weather: :mist, number: 1 }

pub fn guess_at(hour: Hour, squares: Str, mark: Mark) -> Step {
  :guess(hour, squares.words().list().map(name => square(name)), mark)
}

// Returns the step that Pencil the opposite leaves, if a guess needs no more steps to be refuted.
pub fn opposite_of(hour: Hour, name: Str, mark: Mark) -> Step {
  :opposite([:guess(Guess { hour, square: square(name), mark })])
}

// Returns a few steps that take no notice of the charts, as a careless or a damaged save might
// have.
pub fn some_steps(puzzle: Puzzle, seed: u32) -> List<Step> {
  var rng = random.new(seed)
  reports = puzzle.evidence.reports
  List.filled_by(rng.below(8), _ => {
    hour = rng.below(6)
    if rng.chance(0.7) { return Step.buoy(reports[rng.below(reports.size)]) }
    squares = rng.sample(puzzle.evidence.fog[hour].squares(), if rng.chance(0.8) { 1 } else { 3 })
    Step.guess(hour, squares, Mark.all[rng.below(2)])
  })
}
