import json { Json }
import ./evidence { Report }
import ./grid { Square }
import ./logbook { Logbook }
import ./night { first_night }
import ./overlay { Guess }
import ./samples { area, guess_at, opposite_of, report }
import ./setter { puzzle_for }
import ./sheet { Mark }
import ./voyage { Hour }

fn crosses(squares: Str) -> Sheet {
  var sheet = Sheet {}
  sheet.write(4, area(squares), :cross)
  sheet
}

// Returns ink crosses, and a pencil cross for each step, all at 3 am.
fn supposing(ink: Str, steps: Str) -> Draft {
  Draft { ink: crosses(ink), pencil: steps.words().list().map(name => guess_at(4, name, :cross)) }
}

// Returns ink crosses, under pencil that has an opposite in it.
fn nested(ink: Str) -> Draft {
  Draft { ink: crosses(ink), pencil: [guess_at(4, "B5", :cross), opposite_of(1, "D2", :cross)] }
}

// Returns a logbook that had `saved` in it, after a tab has changed `seen` to `next`.
fn book_after(saved: Draft, seen: Draft, next: Draft) -> Logbook {
  var book = Logbook()
  book.save_draft(first_night, puzzle_for(first_night), Draft {}, saved)
  book.save_draft(first_night, puzzle_for(first_night), seen, next)
  book
}

fn after(saved: Draft, seen: Draft, next: Draft) -> Draft {
  book_after(saved, seen, next).entry(first_night).draft()
}

test "a night with only pencil is begun, until that's rubbed out" {
  pencilled = supposing("", "B5")
  expect book_after(Draft {}, supposing("", ""), pencilled).entry(first_night).outcome() == :begun
  expect book_after(pencilled, pencilled, supposing("", "")).entry(first_night).outcome()
    == :unopened
}

test "a tab that's up to date saves just what it has" {
  drafts = [
    Draft {},
    supposing("", "B5"),
    supposing("A3", "B5 C5"),
    supposing("A3", "B5 D5"),
    nested("A3"),
  ]
  (seen, next) = (each(drafts), each(drafts))
  expect after(seen, seen, next) == next
}

test "pencil that another tab has added unseen is kept, unless what it rests on is rubbed out" {
  (saved, seen) = (supposing("", "B5 C5"), supposing("", "B5"))
  expect after(saved, seen, supposing("", "B5 D5")) == supposing("", "B5 C5 D5")
  expect after(saved, seen, supposing("", "")) == Draft {}

  // Nor does a mark bring back what the other tab has dropped.
  expect after(Draft {}, seen, supposing("", "B5 D5")) == supposing("", "D5")
}

test "ink drops a supposition that its tab hadn't heard of" {
  expect after(each(supposing("", "B5"), nested("")), Draft {}, Draft { ink: crosses("A3") })
    == Draft { ink: crosses("A3") }
}

test "nothing comes of a supposition whose ink has changed unseen, but Start over works" {
  (saved, seen) = (supposing("B3", "C4"), supposing("A3 B3", "B5"))
  for next in [supposing("A3 B3", "B5 C5"), Draft { ink: crosses("A3 B3 B5") }] {
    expect after(saved, seen, next) == saved
  }

  expect after(saved, seen, Draft {}) == Draft {}
}

test "nor of one that began on a blank sheet" {
  saved = supposing("B3", "C4")
  next = each(supposing("", "B5 C5"), Draft { ink: crosses("B5") }, Draft {})
  expect after(saved, supposing("", "B5"), next) == saved
}

test "the pencil is written as its steps, and not at all when there's none" {
  steps: List<Step> = [guess_at(2, "E5 D5", :cross), :buoy(report(1, "D2", 3))]
  expect json.encode(book_after(Draft {}, Draft {}, Draft { pencil: steps })).contains(
    `"pencil":[{"guess":[2,[28,27],"cross"]},{"buoy":{"hour":1,"buoy":{"column":3,"row":1},"boats":3}}]`
  )
  expect not json.encode(book_after(Draft {}, Draft {}, supposing("A3", ""))).contains("pencil")
}

test "an opposite is written as its trial" {
  trial = Step.opposite([:guess(Guess { hour: 2, square: 28, mark: :boat }), :opposite])
  expect json.encode(book_after(Draft {}, Draft {}, Draft { pencil: [trial] })).contains(
    `"nested_pencil":[{"opposite":[{"guess":{"hour":2,"square":28,"mark":"boat"}},"opposite"]}]`
  )
}

// This is how the page from before Pencil the opposite reads a logbook.
type OlderStep = guess(hour: Hour, squares: List<Square>, mark: Mark) | buoy(Report)
OlderStep is Json

data OlderEntry is Json { marks: Sheet, pencil: List<OlderStep>? = none }
data OlderLogbook is Json { entries: Map<Text, OlderEntry> }

test "an older page can still read the ink under an opposite" {
  text = json.encode(book_after(Draft {}, Draft {}, nested("A3")))
  expect json.decode<OlderLogbook>(text).entries.get("haze-1")
    == OlderEntry { marks: crosses("A3") }
}
