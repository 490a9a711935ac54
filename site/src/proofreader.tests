// Reads a hint or a remark as a doubting player would. It has only the sentences, the charts and
// the reports, and shares no words, moves or counts with the code that writes them.
import ./evidence { Report }
import ./grid { Area }
import ./puzzle { Puzzle }
import ./sheet { Survey }

// Squares go by their names here, such as "C4".
type Names = List<Text>

// What a sentence says about how many boats are on some squares, at the hint's hour.
data Premise { squares: Names, least: Int, most: Int = 3 }

type Reader {
  reports: List<Report>,
  // For each hour, the squares that are still foggy, and those that have a boat marked.
  left: List<Names>,
  marked: List<Names>,
  hour: Int,
  premises: List<Premise> = [],
}

fn Reader.new(puzzle: Puzzle, survey: Survey, hour: Int) -> Reader {
  Reader {
    reports: puzzle.evidence.reports,
    left: survey.board.possible.map(names_in),
    marked: survey.sheet.boats.map(names_in),
    hour,
  }
}

// What a hint's last sentence tells the player to mark.
pub data Verdict { hour: Int, squares: Names, has_boats: Bool }

// Expects each sentence to be true, and the last to follow from the others.
pub fn proofread(reasons: [Text], conclusion: Str, puzzle: Puzzle, survey: Survey) -> Verdict {
  verdict = read_conclusion(conclusion)
  var reader = Reader(puzzle, survey, verdict.hour)
  expect not reasons.is_empty()
  for sentence in reasons { reader.read(sentence) }

  placings = reader.placings()
  expect placings.has(names_in(puzzle.answer.boats_at(verdict.hour)))
  expect placings.all(boats => verdict.squares.all(it => boats.has(it) == verdict.has_boats))
  verdict
}

// Expects what's said of a cleared square to be true of the charts.
pub fn proofread_reason(sentence: Str, puzzle: Puzzle, survey: Survey) {
  if blanks(sentence, "There was no fog over _ at _, so no boat was there.")
      is some([square, hour]) {
    expect not names_in(puzzle.evidence.fog[hour_named(hour)]).has(square)
  } else if blanks(sentence, "_ three boats are marked elsewhere, so _ at _ is clear.")
      is some([how_many, square, hour]) {
    marked = names_in(survey.sheet.boats[hour_named(hour)])
    expect marked.size >= 3 and not marked.has(square)
    expect how_many == if marked.size == 3 { "All" } else { "More than" }
  } else if blanks(sentence, "No boat could have reached _ at _ from what's left at _.")
      is some([square, hour, before]) {
    expect hour_named(before) == hour_named(hour) - 1
    expect Reader(puzzle, survey, hour_named(before)).in_reach_of([square]).is_empty()
  } else if blanks(sentence, "A boat on _ at _ would have had nowhere to go at _.")
      is some([square, hour, after]) {
    expect hour_named(after) == hour_named(hour) + 1
    expect Reader(puzzle, survey, hour_named(after)).in_reach_of([square]).is_empty()
  } else {
    unreadable(sentence)
  }
}

// Expects a buoy that's said to force nothing to leave each unmarked square beside it in doubt.
pub fn proofread_shrug(remark: Str, puzzle: Puzzle, survey: Survey) {
  some([hour, buoy, count, rest]) = blanks(
    remark,
    "At _ the buoy at _ counted _ in the four squares around it. _",
  ) else unreadable(remark)
  var reader = Reader(puzzle, survey, hour_named(hour))
  boats = number(count)
  expect reader.counted_by(buoy, reader.hour) == boats
  reader.premises.push(Premise { squares: beside(buoy), least: boats, most: boats })
  expect rest == "By itself, that forces no new mark on those squares."

  placings = reader.placings()
  for square in without(
    common(beside(buoy), reader.left[reader.hour]),
    reader.marked[reader.hour],
  ) {
    expect 0 < placings.count(it => it.has(square)) < placings.size
  }
}

fn read_conclusion(sentence: Str) -> Verdict {
  if blanks(sentence, "So cross out _ at _.") is some([squares, hour]) {
    return Verdict { hour: hour_named(hour), squares: list(squares, "and"), has_boats: false }
  }

  some([boats, squares, hour]) = blanks(sentence, "So there_ on _ at _.") else unreadable(sentence)
  named = list(squares, "and")
  expect boats == if named.size == 1 { "'s a boat" } else { " are boats" }
  Verdict { hour: hour_named(hour), squares: named, has_boats: true }
}

fn Reader.read(edit self, sentence: Str) {
  if blanks(sentence, "At _ the buoy at _ counted _ boat_") is some([hour, buoy, count, rest]) {
    boats = number("{count} boat{if rest.starts_with("s") { "s" } else { "" }}")
    expect @counted_by(buoy, hour_named(hour)) == boats
    @read_report(hour_named(hour), beside(buoy), boats, rest.strip_prefix("s") else rest)
  } else if blanks(sentence, "The boat on _ at _ has only one square within reach _.")
      is some([square, hour, when]) {
    expect @boat_went_to(square, hour_named(hour), when).size == 1
  } else if blanks(sentence, "The boat on _ at _ was on _ an _.")
      is some([square, hour, squares, when]) {
    expect @boat_went_to(square, hour_named(hour), "an {when}") == list(squares, "or")
  } else if blanks(sentence, "Only three squares are left at _, and there were three boats.")
      is some([hour]) {
    expect hour_named(hour) == @hour and @left[@hour].size == 3
  } else if blanks(sentence, "_ beside the buoy at _, which has only _ left to find_.")
      is some([which, buoy, count, why]) {
    @read_comparison(which, buoy, number(count), why)
  } else if blanks(sentence, "_ accounts for all three_") is some([opening, caveat]) {
    @read_sum(opening, caveat)
  } else {
    unreadable(sentence)
  }
}

// Reads what a sentence says after it has quoted a report.
fn Reader.read_report(edit self, hour: Int, around: Names, boats: Int, rest: Str) {
  is_now = hour == @hour
  foggy = common(around, @left[hour])
  room = if is_now { foggy } else { @in_reach_of(foggy) }
  found = common(room, @marked[@hour])
  most = if is_now { boats } else { 3 }

  if blanks(rest, ", and _ marked already_, _.") is some([marked, whereabouts, ending]) {
    expect how_many_marked(marked) == found.size
    expect whereabouts == if is_now { "" } else { " within reach {@seen_from(hour)}" }
    others = Premise {
      squares: without(room, found),
      least: boats - found.size,
      most: most - found.size,
    }

    read_the_others(ending, others, is_now)
    @premises.push(others)
    return
  }

  // The reader takes no boat off a count unless the sentence says that it's marked.
  expect found.is_empty() or rest.contains("you've marked")

  if blanks(rest, ", so _there must be _.") is some([when, need]) {
    expect when == if is_now { "" } else { "{@seen_from(hour)} " }
    expect need.starts_with("at least ") == not is_now
    (count, squares) = read_need(need.strip_prefix("at least ") else need)
    expect squares == room and count == boats
    @premises.push(Premise { squares, least: count, most: if is_now { count } else { 3 } })
    return
  }

  if blanks(rest, ", and _ there's only just enough fog within reach.") is some([when]) {
    expect when == @seen_from(hour) and room.size == boats
  } else {
    expect is_now and match rest {
      ", and there's only just enough fog left beside it." => room.size == boats
      "." => boats == 0
      ", and you've marked it." => boats == 1 and found.size == 1
      ", and you've marked them." => boats > 1 and found.size == boats
      else => unreadable(rest)
    }
  }

  @premises.push(Premise { squares: room, least: boats, most })
}

// Reads what a sentence says of the boats that a buoy counted, besides those that are marked.
fn read_the_others(words: Str, others: Premise, is_now: Bool) {
  them = ["the other", "the other two"][others.least - 1]
  if words == "which leaves only just enough fog for {them}" {
    expect others.squares.size == others.least
    return
  }

  count = ["one", "two"][others.least - 1]
  opening = if is_now { "so {them} must be" } else { "so there must then be at least {count} more" }
  (preposition, conjunction) = if others.least == 1 { ("on", "or") } else { ("among", "and") }
  squares = words.strip_prefix("{opening} {preposition} ") else unreadable(words)
  expect list(squares, conjunction) == others.squares
}

// Reads "one boat on A1 or B1", or "two boats among A1, B1 and C1".
fn read_need(words: Str) -> (Int, Names) {
  if blanks(words, "one boat on _") is some([squares]) { return (1, list(squares, "or")) }
  some([count, squares]) = blanks(words, "_ among _") else unreadable(words)
  expect number(count) > 1
  (number(count), list(squares, "and"))
}

fn Reader.boat_went_to(edit self, square: Str, hour: Int, when: Str) -> Names {
  expect @marked[hour].has(square) and when == @seen_from(hour)
  squares = @in_reach_of([square])
  @premises.push(Premise { squares, least: 1 })
  squares
}

fn Reader.read_comparison(edit self, which: Str, buoy: Str, to_find: Int, why: Str) {
  [those] = @premises[..] else panic("\"those squares\" could mean more than one list")
  outside = without(those.squares, beside(buoy))
  if blanks(which, "All of those squares but _ are") is some([squares]) {
    expect list(squares, "and") == outside
  } else {
    expect which == "Those squares are all" and outside.is_empty()
  }

  unmarked = without(beside(buoy), @marked[@hour])
  expect to_find == @counted_by(buoy, @hour) - (4 - unmarked.size)
  if blanks(why, ", since it counted _ and _ marked already") is some([count, marked]) {
    expect number("{count} boats") == @counted_by(buoy, @hour)
    expect how_many_marked(marked) == 4 - unmarked.size
  } else {
    expect why == "" and to_find == @counted_by(buoy, @hour)
  }

  expect to_find == those.least - outside.size
  @premises.push(Premise { squares: unmarked, least: to_find, most: to_find })
}

// The boats that the sentences count have to add up to three, in just the way that this one says.
fn Reader.read_sum(self, opening: Str, caveat: Str) {
  marked = @marked[@hour].size
  if blanks(opening, "With the _ that you've marked, that") is some([count]) {
    expect number(count) == marked and marked > 0
  } else {
    expect opening == "That" and marked == 0
  }

  shared = all_names().filter(name => @premises.count(it => it.squares.has(name)) > 1)
  if blanks(caveat, ", even if a boat on _ was counted twice.") is some([squares]) {
    expect list(squares, "or") == shared
    expect marked + @premises.sum(it => it.least) - 1 == 3
  } else {
    expect caveat == "." and shared.is_empty()
    expect marked + @premises.sum(it => it.least) == 3
  }
}

// Returns each way to put three boats on the hint's chart that fits the marks and the premises.
fn Reader.placings(self) -> List<Names> {
  left = @left[@hour]
  var found = List<Names>()
  for a in 0..left.size {
    for b in a + 1..left.size {
      for c in b + 1..left.size {
        boats: Names = [left[a], left[b], left[c]]
        if @marked[@hour].all(it => boats.has(it))
            and @premises.all(it => it.least <= common(boats, it.squares).size <= it.most) {
          found.push(boats)
        }
      }
    }
  }

  found
}

fn Reader.counted_by(self, buoy: Str, hour: Int) -> Int {
  report = @reports.first_where(
    it => it.hour == hour and name(it.buoy.column, it.buoy.row) == beside(buoy)[0]
  ) else panic("the buoy at {buoy} made no such report")
  report.boats
}

// Says when the hint's hour is, from the hour before or after it.
fn Reader.seen_from(self, hour: Int) -> Str {
  expect (@hour - hour).abs() == 1
  if @hour == hour + 1 { "an hour later" } else { "an hour earlier" }
}

fn Reader.in_reach_of(self, squares: [Text]) -> Names {
  @left[@hour].filter(
    to => squares.any(from => (Int(from[0]) - to[0]).abs() + (Int(from[1]) - to[1]).abs() <= 1)
  )
}

// Reads a buoy's name, such as "B2–C3", and returns the four squares around it.
fn beside(buoy: Str) -> Names {
  (column, row) = (Int(buoy[0] - 'A'), Int(buoy[1] - '1'))
  expect buoy == "{name(column, row)}–{name(column + 1, row + 1)}"
  [name(column, row), name(column + 1, row), name(column, row + 1), name(column + 1, row + 1)]
}

fn name(column: Int, row: Int) -> Text { "{"ABCDEF"[column..column + 1]}{row + 1}" }

fn all_names() -> Names { List.filled_by(36, at => name(at % 6, at / 6)) }

pub fn names_in(area: Area) -> Names { area.squares().map(at => name(at % 6, at / 6)) }

fn common(some_names: [Text], others: [Text]) -> Names { some_names.filter(it => others.has(it)) }

fn without(some_names: [Text], others: [Text]) -> Names {
  some_names.filter(it => not others.has(it))
}

// Reads "A1", or "A1, B1 and B2" with the conjunction that's given.
fn list(words: Str, conjunction: Str) -> Names {
  (most, last) = words.cut_text(" {conjunction} ")
  var names = Names()
  for word in most.split_text(", ") { names.push(word) }
  if last is some(word) { names.push(word) } else { expect names.size == 1 }
  expect names.all(it => it.size == 2)
  names
}

fn hour_named(words: Str) -> Int {
  ["11 pm", "midnight", "1 am", "2 am", "3 am", "4 am"].find(words) else unreadable(words)
}

fn number(words: Str) -> Int {
  ["no boats", "one boat", "two boats", "three boats"].find(words) else unreadable(words)
}

fn how_many_marked(words: Str) -> Int {
  1 + (["one is", "two are"].find(words) else unreadable(words))
}

// Returns the words that stand for each _ of the pattern, if the text fits it.
fn blanks(text: Str, pattern: Str) -> Names? {
  parts = pattern.split('_').list()
  var rest = try (try text.strip_prefix(parts[0])).strip_suffix(parts[parts.size - 1])
  var found = Names()
  for part in parts[1..parts.size - 1] {
    (blank, after) = rest.cut_text(part)
    found.push(blank)
    rest = try after
  }

  found.push(rest)
  found
}

fn unreadable(words: Str) -> never { panic("can't read \"{words}\"") }
