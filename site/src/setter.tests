import ./night { all_nights }

// This model shares no rule with the setter. It has its own coordinates, moves and counts.
data Spot { x: Int, y: Int }

fn is_near(a: Spot, b: Spot) -> Bool {
  (a.x == b.x and (a.y - b.y).abs() <= 1) or (a.y == b.y and (a.x - b.x).abs() <= 1)
}

fn is_legal_move(before: [Spot], after: [Spot]) -> Bool {
  (every boat in 0..3 { is_near(before[boat], after[boat]) }) and every a in 0..3 {
    every b in 0..a { not (before[a] == after[b] and before[b] == after[a]) }
  }
}

// Returns each way to put three numbered boats in this hour's fog that its reports allow.
fn placings(evidence: Evidence, hour: Int) -> List<List<Spot>> {
  spots = evidence.fog[hour].squares().map(square => Spot { x: square % 6, y: square / 6 })
  reports = evidence.reports.filter(report => report.hour == hour)
  var found = List<List<Spot>>()
  for a, first in spots {
    for b, second in spots {
      for c, third in spots {
        if a == b or b == c or a == c or (hour == 0 and not (a < b < c)) { continue }
        boats: List<Spot> = [first, second, third]
        if reports.all(report => boats.count(boat => is_beside(boat, report)) == report.boats) {
          found.push(boats)
        }
      }
    }
  }

  found
}

fn is_beside(boat: Spot, report: Report) -> Bool {
  boat.x - report.buoy.column is 0 | 1 and boat.y - report.buoy.row is 0 | 1
}

fn count_voyages(evidence: Evidence) -> Int {
  var ways = placings(evidence, 0).map(boats => (boats, 1))
  for hour in 1..6 {
    ways = placings(evidence, hour)
      .map(
        after => (
          after,
          ways.sum(((before, count)) => if is_legal_move(before, after) { count } else { 0 }),
        )
      )
      .filter(((_, count)) => count > 0)
  }

  ways.sum(((_, count)) => count)
}

test "every night has a puzzle, which a plain count finds just one voyage for" {
  set_time_limit(120s)
  for night in all_nights() {
    puzzle = puzzle_for(night)
    expect puzzle.hardest == night.weather.technique
    expect count_voyages(puzzle.evidence) == 1
  }
}

test "a plain count finds more voyages when any report is taken away" {
  set_time_limit(120s)
  evidence = puzzle_for(Night { weather: each(:haze, :mist, :murk), number: each(1, 30) }).evidence
  for lost in evidence.reports {
    expect count_voyages(Evidence {
      ..evidence,
      reports: evidence.reports.filter(it => it != lost),
    }) > 1
  }
}

// Saved marks would be wrong if a night's puzzle changed, so a change here has to be deliberate.
test "the puzzles are the ones that people have saved marks for" {
  set_time_limit(120s)
  var digest: u32 = 0
  for night in all_nights() {
    puzzle = puzzle_for(night)
    squares = puzzle.evidence.fog.flat_map(bank => bank.squares())
      + puzzle.answer.fleets.flat_map(it => it.list())
    for square in squares { digest = digest *% 31 +% u32(square) }
  }

  expect digest == 2_870_062_722
}

// Marks that were made from one report would be a guess under another, even with the same answer.
test "the reports are the ones that people have saved marks for" {
  set_time_limit(120s)
  var digest: u32 = 0
  for night in all_nights() {
    // Their order only decides which hint comes first.
    reports = puzzle_for(night).evidence.reports
      .map(it => "{it.hour} {it.buoy.column} {it.buoy.row} {it.boats}")
      .sorted()
    for byte in "{night.slug()}: {reports.join(", ")}\n".bytes {
      digest = digest *% 31 +% u32(byte)
    }
  }

  expect digest == 3_254_008_203
}
