import ./damage { blots, bound, spoiled, written }
import ./overlay { Step }
import ./samples { guess_at, opposite_of, report, some_right_marks }
import ./setter { puzzle_for }
import ./wording { what_was_lost }

// The first night has a star, the second was solved with hints, and the third is only begun.
fn three_nights() -> List<(Night, Entry)> {
  all_nights()[..3].map(
    night => (
      night,
      Entry {
        marks: some_right_marks(puzzle_for(night), 1),
        was_solved: night.number < 3,
        had_hint: night.number == 2,
      },
    )
  )
}

fn texts_of(entries: [(Night, Entry)]) -> List<Text> { entries.map(it => written(it.0, it.1)) }

fn salvaged(text: Str) -> Salvage { Salvage.of(text) else panic("it isn't damaged") }

test "a logbook that can be read is left as it is" (entries: Map<Night, Entry>) {
  text = bound(entries.map((night, entry) => written(night, entry)))
  expect Salvage.of(text) is none
  expect json.encode(read_logbook(text)) == text
}

test "damage to one entry costs no other" (entries: Map<Night, Entry>, seed: u32) {
  set_time_limit(120s)
  if entries.is_empty() { return }
  victim = entries.keys()[Int(seed) % entries.size]
  book = read_logbook(spoiled(entries.map((night, entry) => (night, entry)), victim, seed))
  for night, entry in entries { expect night == victim or book.entry(night) == entry }
}

test "nor does any blot, before or over any letter of an entry" {
  set_time_limit(120s)
  (entries, victim, width) = (three_nights(), each(0..3), each(0, 1))
  var texts = texts_of(entries)
  whole = copy texts[victim]
  for at in 0..whole.size {
    for blot in blots {
      texts[victim] = whole[..at] + blot + whole[at + width..]
      book = read_logbook(bound(texts))
      for which, (night, entry) in entries { expect which == victim or book.entry(night) == entry }
    }
  }
}

test "a stray brace leaves an entry as it was, or else it's named as lost" {
  set_time_limit(120s)
  (night, inked) = three_nights()[1]
  steps: List<Step> = [guess_at(0, "D2 D3", :cross), :buoy(report(1, "D2", 1))]
  nested = inked.with_pencil(steps + [opposite_of(0, "E3", :boat)])
  entry = each(inked, inked.with_pencil(steps), nested)
  whole = written(night, entry)
  for at in `"haze-2"`.size..whole.size {
    var texts = [`{`, `}`].map(brace => whole[..at] + brace + whole[at..])
    if whole[at] is '{' | '}' { texts.push(whole[..at] + whole[at + 1..]) }
    for text in texts {
      found = Salvage.of(bound([text])) else continue
      expect found.book.entry(night) == if found.lost == [night] { Entry {} } else { entry }
    }
  }
}

test "a text that's cut short keeps the entries before the cut" {
  set_time_limit(120s)
  entries = three_nights()
  whole = bound(texts_of(entries))
  for size in 0..whole.size {
    found = salvaged(whole[..size])
    for (night, entry) in entries {
      is_whole = whole[..size].contains(written(night, entry))
      expect found.book.entry(night) == if is_whole { entry } else { Entry {} }
      expect found.lost.has(night) == (not is_whole and whole[..size].contains("{night.slug()}\""))
    }
  }
}

// The last night has pencil, whose text has endings that are like the logbook's own.
fn nights_with_pencil() -> List<(Night, Entry)> {
  var entries = three_nights()
  entries[2].1 = entries[2].1.with_pencil([guess_at(0, "D2", :cross), opposite_of(0, "E3", :boat)])
  entries
}

fn warns_of_more(text: Str) -> Bool {
  Salvage.of(text) is some(found) and what_was_lost(found).contains("may be missing")
}

test "wherever a text is cut short, the notes say that nights may be missing" {
  set_time_limit(120s)
  entries = nights_with_pencil()
  older = bound(texts_of(entries)).replace(`"last_opened":""`, `"last_opened":"haze-2"`)
  whole = each(bound(texts_of(entries)), older)
  for size in 0..whole.size {
    expect warns_of_more(whole[..size])
    found = salvaged(whole[..size])
    expect found.lost.all(it => what_was_lost(found).contains("Haze {it.number}"))
  }
}

test "they never say so of damage inside one night, unless the text is cut short as well" {
  set_time_limit(120s)
  (entries, victim) = (nights_with_pencil(), each(all_nights()[..3]))
  for seed in 0..300 {
    text = spoiled(entries, victim, u32(seed))
    expect not warns_of_more(text)
    expect warns_of_more(text[..text.size - `},"last_opened":""}`.size - seed])
  }
}

test "an entry that was written by hand is read as it would be in a whole logbook" {
  found = salvaged(`{"entries": {"haze-1" : { "was_solved": true }, "murk-30": null}}`)
  expect found.book.entry(all_nights()[0]).outcome() == :solved_alone
  expect found.lost == [all_nights()[89]]
}

test "damage outside the entries loses none of them" {
  whole = bound(texts_of(three_nights()))
  (word, blot) = each(("entries", "entrees"), (`"last_opened":""`, `"last_opened":7`))
  expect Salvage.of(whole.replace(word, blot)) == Salvage { book: read_logbook(whole), lost: [] }
}

test "a name that's spoiled into another night's doesn't take its star" {
  entries = three_nights()
  texts = each(texts_of(entries), texts_of(entries).reversed())
  expect read_logbook(bound(texts).replace("haze-3", "haze-1")).entry(entries[0].0) == entries[0].1
}

test "the night that an older logbook had last opened isn't taken for a lost entry" {
  text = `{"entries":{},"last_opened":"haze-2"}`
  expect Salvage.of(text) is none
  expect salvaged(text[..text.size - 1]).lost.is_empty()
}
