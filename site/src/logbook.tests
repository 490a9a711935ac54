import random
import test_tabs { BrowserTab, css, open_blank_tab, open_tab }
import ./damage { bound, spoiled, written }
import ./grid { name_of }
import ./page_helpers { at, count_marks, notes, saved_now, showing, solve_first_night, storage_key }
import ./samples { some_right_marks }
import ./setter { puzzle_for }

fn solve(edit book: Logbook, night: Night) {
  puzzle = puzzle_for(night)
  book.save_marks(night, puzzle, Sheet {}, Sheet.of(puzzle.answer))
}

test "the next night skips those that are solved, and goes round" {
  set_time_limit(120s)
  var book = Logbook {}
  (first, second, last) = (all_nights()[0], all_nights()[1], all_nights()[89])
  expect book.next_unsolved(first) == second
  expect book.next_unsolved(all_nights()[29]) == Night { weather: :mist, number: 1 }
  solve(edit book, first)
  expect book.next_unsolved(last) == second
  for night in all_nights() { solve(edit book, night) }
  expect book.next_unsolved(first) is none
}

test "playing a night again doesn't spoil its record" (night: Night) {
  set_time_limit(120s)
  var book = Logbook {}
  solve(edit book, night)
  book.save_marks(night, puzzle_for(night), book.entry(night).marks, Sheet {})
  book.note_hint(night)
  expect book.entry(night).outcome() == :solved_alone
}

// This is what the page's first version saved.
const first_version = [
  `{"entries":{"mist-1":{"marks":{`,
  `"crosses":[{"bits":256},{"bits":0},{"bits":0},{"bits":0},{"bits":0},{"bits":0}],`,
  `"boats":[{"bits":0},{"bits":0},{"bits":0},{"bits":0},{"bits":0},{"bits":0}]},`,
  `"was_solved":false,"had_hint":true},"haze-1":{"marks":{`,
  `"crosses":[{"bits":0},{"bits":0},{"bits":0},{"bits":0},{"bits":0},{"bits":0}],`,
  `"boats":[{"bits":66064},{"bits":34304},{"bits":2097920},{"bits":134218112},`,
  `{"bits":2113664},{"bits":1073152}]},`,
  `"was_solved":true,"had_hint":false}},"last_opened":"haze-2"}`,
].join("")

test "a logbook from the first version still has its marks and its record" with test_tabs {
  tab = open_blank_tab()
  tab.store(:local, storage_key, first_version)
  tab.visit("/")
  tab.click("Haze, night 2")
  tab.click("Mist, night 1, begun")
  expect showing(tab, 0, "cross") == "C2"
  tab.click("Mist, night 1")
  tab.click("Haze, night 1, solved without hints")
  expect tab.is_visible("The fog lifts")
}

test "a mark keeps what another tab has just saved, before this one has heard" with test_tabs {
  tab = open_tab("/?night=haze-2")
  tab.store(:local, storage_key, first_version, is_heard: false)
  tab.click(at(0, "D2"))
  tab.reload()
  expect showing(tab, 0, "cross") == "D2"
  tab.click("Haze, night 2")
  expect tab.is_visible("Mist, night 1, begun")
  expect tab.is_visible("Haze, night 1, solved without hints")
}

test "it keeps them on the same night too, and Undo can't erase them" with test_tabs {
  tab = open_tab("/?night=mist-1")
  tab.store(:local, storage_key, first_version, is_heard: false)
  tab.click(at(0, "D2"))
  expect showing(tab, 0, "cross") == "C2 D2" and tab.is_disabled("Undo")
}

// A browser has no lock on its storage, so any save can undo one that another tab is making.
test "a tab that's opening doesn't save the logbook over another tab's mark" with test_tabs {
  tab = open_blank_tab()
  tab.store(:local, storage_key, first_version)
  tab.visit("/?night=murk-7")
  expect tab.stored(:local, storage_key) == first_version
}

test "looking around saves nothing to the logbook, even one that can't be read" with test_tabs {
  set_time_limit(120s)

  // Any save would drop the space, even if it changed nothing else.
  text = each("{first_version} ", "not a logbook")
  tab = open_blank_tab()
  tab.store(:local, storage_key, text)
  tab.visit("/?night=haze-2")
  always(
    () => tab.stored(:local, storage_key) == text,
    () => {
      for target in ["Boat", at(0, "A1"), "Pause", "Haze, night 2", "Murk, night 7, not begun"] {
        tab.click(target)
      }

      tab.back()
      tab.reload()
      for address in ["/", "/?night=haze-1", "/?night=rain-1"] {
        tab.visit(address)
        open_tab(address).close()
      }
    },
  )
  expect tab.stored(:local, storage_key) == text
}

type Move = cross | hint | solve | start_over | change_night | reload
data Turn { is_second_tab: Bool, move: Move }

// All that a night's entry should hold, if one empty square is the only one that's crossed.
data Record {
  is_crossed: Bool = false,
  has_lifted: Bool = false,
  was_solved: Bool = false,
  had_hint: Bool = false,
}

fn Record.description(self) -> Str {
  if @was_solved {
    return if @had_hint { "solved with hints" } else { "solved without hints" }
  }

  if @is_crossed { "begun" } else { "not begun" }
}

const nights = [Night { weather: :haze, number: 1 }, Night { weather: :haze, number: 2 }]

fn play(tab: BrowserTab, night: Night, move: Move, edit record: Record) {
  puzzle = puzzle_for(night)
  match move {
    :cross => {
      empty = puzzle.evidence.fog[0].minus(puzzle.answer.boats_at(0)).squares()[0]
      tab.click(at(0, name_of(empty)))
      if not record.has_lifted { record.is_crossed = not record.is_crossed }
    }
    :hint => if not record.has_lifted {
      tab.click("Hint")
      if not record.was_solved { record.had_hint = true }
    }
    :solve => {
      for hour, fleet in puzzle.answer.fleets {
        for square in fleet { tab.right_click(at(hour, name_of(square))) }
      }

      record = Record { ..record, has_lifted: true, was_solved: true }
    }
    :start_over => if record.is_crossed or record.has_lifted {
      tab.click("Start over")
      if not record.has_lifted { tab.click("Rub them out") }
      record = Record { ..record, is_crossed: false, has_lifted: false }
    }
    :change_night => tab.visit("/?night={nights[2 - night.number].slug()}")
    :reload => tab.reload()
  }
}

// What a tab has besides the logbook. It lasts until the tab leaves its night, or that night's
// marks change.
data Desk { can_undo: Bool = false, shows_hint: Bool = false }

// Two tabs begin on different nights, and both are read back after each turn.
fn take_turns(turns: [Turn]) {
  tabs = [open_tab("/?night=haze-1"), open_tab("/?night=haze-2")]
  var opened = [0, 1], records = [Record {}; 2], desks = [Desk {}; 2]
  for turn in turns {
    who = Int(turn.is_second_tab)
    before = copy records[opened[who]]
    play(tabs[who], nights[opened[who]], turn.move, edit records[opened[who]])
    after = records[opened[who]]
    if (after.is_crossed, after.has_lifted) != (before.is_crossed, before.has_lifted) {
      desks[who] = Desk { can_undo: true }
      if opened[0] == opened[1] { desks[1 - who] = Desk {} }
    }

    if turn.move == :hint { desks[who].shows_hint = not after.has_lifted }
    if turn.move is :change_night | :reload { desks[who] = Desk {} }
    if turn.move == :change_night { opened[who] = 1 - opened[who] }
    for which, tab in tabs {
      record = records[opened[which]]
      expect Desk { can_undo: tab.is_enabled("Undo"), shows_hint: tab.is_visible("Mark it") }
        == desks[which]
      expect tab.count(css(".notes.solved")) == Int(record.has_lifted)
      expect tab.count(css("[data-look=cross]")) == Int(record.is_crossed and not record.has_lifted)
    }
  }

  tabs[0].click(nights[opened[0]].title())
  for which, night in nights {
    expect tabs[0].is_visible("{night.title()}, {records[which].description()}")
  }
}

// A page is slow to play, so this takes a few long sessions in place of many short ones.
test "two tabs on two nights agree with a plain record of each" with test_tabs {
  set_time_limit(120s)
  var rng = random.new(each(1, 2, 3, 4))
  take_turns(List.filled_by(16, _ => Turn {
    is_second_tab: rng.chance(0.5),
    move: Move.all[rng.below(Move.all.size)],
  }))
}

test "a hint counts only against its own night, and only until that's solved" with test_tabs {
  set_time_limit(120s)
  (first, second) = (false, true)
  take_turns(
    [
      (second, Move.hint), (first, Move.solve), (first, Move.start_over), (first, Move.hint),
      (second, Move.solve), (second, Move.change_night), (second, Move.cross), (first, Move.reload),
    ].map(((is_second_tab, move)) => Turn { is_second_tab, move })
  )
}

test "Start over can be taken back after another night is opened in a new tab" with test_tabs {
  tab = open_tab("/")
  tab.click(at(0, "F4"))
  tab.click("Start over")
  tab.click("Rub them out")
  _ = open_tab("/?night=mist-1")
  expect tab.is_enabled("Undo")
  tab.click("Undo")
  expect showing(tab, 0, "cross") == "F4"
}

test "a damaged entry costs only its own night, and the page says which" with test_tabs {
  set_time_limit(120s)
  tab = open_tab("/")
  solve_first_night(tab)
  tab.visit("/?night=haze-2")
  tab.click(at(0, "D2"))
  tab.visit("/?night=haze-3")
  tab.click(at(0, "C4"))
  whole = saved_now(tab)
  third = whole.find_bytes("haze-3") else panic("Haze 3 wasn't saved")
  damaged = whole[..third] + whole[third..].replace(`"was_solved":false`, `"was_solved":"yes"`)
  tab.store(:local, storage_key, damaged)
  tab.reload()
  expect showing(tab, 0, "cross") == ""
  tab.click("Haze, night 3")
  expect tab.is_visible("Haze, night 1, solved without hints")
  expect tab.is_visible("Haze, night 3, not begun")
  tab.click("Haze, night 2, begun")
  expect showing(tab, 0, "cross") == "D2"
  expect notes(tab).contains("Haze 3 couldn't be read")
  expect tab.stored(:local, storage_key) == damaged

  tab.click(at(0, "D3"))
  expect not notes(tab).contains("couldn't be read")
  tab.reload()
  expect showing(tab, 0, "cross") == "D2 D3" and not notes(tab).contains("couldn't be read")
  tab.click("Haze, night 2")
  expect tab.is_visible("Haze, night 1, solved without hints")
  expect tab.stored(:local, "{storage_key}.unread") == damaged
}

// Solves Haze 1, and makes a mark on each of the next four nights. Returns the saved text in two
// parts, of which the second begins with the name of Haze 2.
fn save_five_nights(tab: BrowserTab) -> (Text, Text) {
  solve_first_night(tab)
  for night in all_nights()[1..5] {
    tab.visit("/?night={night.slug()}")
    tab.click(at(0, name_of(puzzle_for(night).evidence.fog[0].squares()[0])))
  }

  whole = saved_now(tab)
  second = whole.find_bytes("haze-2") else panic("Haze 2 wasn't saved")
  (whole[..second], whole[second..])
}

test "a logbook that's cut short names a night, and says that others may be gone" with test_tabs {
  set_time_limit(120s)
  tab = open_tab("/")
  (start, rest) = save_five_nights(tab)
  tab.store(:local, storage_key, start + rest[..40])
  tab.reload()
  expect notes(tab).contains("Haze 2 couldn't be read")
  expect notes(tab).contains("other nights may be missing too")
  tab.click("Haze, night 5")
  expect tab.is_visible("Haze, night 1, solved without hints")
}

test "damage inside one night says nothing of the others" with test_tabs {
  set_time_limit(120s)
  tab = open_tab("/")
  (start, rest) = save_five_nights(tab)
  word = rest.find_bytes("false") else panic("Haze 2 isn't solved")
  tab.store(:local, storage_key, "{start}{rest[..word]}7{rest[word + "false".size..]}")
  for number in 3..=5 {
    tab.visit("/?night=haze-{number}")
    expect count_marks(tab) == (1, 0)
    expect tab.texts(css("#notes p.alarm"))
      == ["The logbook was damaged. Haze 2 couldn't be read, so it's not begun."]
  }
}

test "the page says so if nothing can be read, but not on a first visit" with test_tabs {
  tab = open_tab("/")
  expect not notes(tab).contains("couldn't be read")
  tab.store(:local, storage_key, `{"entries":`)
  tab.reload()
  expect notes(tab).starts_with("The logbook couldn't be read, so no night is begun.")
  tab.click("Haze, night 1")
  expect tab.count(css("[data-outcome=unopened]")) == 90
}

test "whatever spoils one entry, the other nights show and are saved as they were" with test_tabs {
  set_time_limit(120s)
  seed = u32(each(0..12))
  var rng = random.new(seed), entries = List<(Night, Entry)>()
  for night in rng.sample(all_nights()[1..], 4) {
    marks = some_right_marks(puzzle_for(night), seed)
    entries.push((night, Entry { marks, was_solved: rng.chance(0.7), had_hint: rng.chance(0.3) }))
  }

  victim = entries[rng.below(entries.size)].0
  others = entries.filter(it => it.0 != victim)
  tab = open_tab("/")
  if seed >= 6 { tab.click(at(0, "E4")) }  // The tab then holds an older logbook.

  // The page may meet the damage as it opens, hear of it later, or not know until it saves.
  tab.store(:local, storage_key, spoiled(entries, victim, seed), is_heard: seed % 3 == 1)
  if seed % 3 == 0 { tab.reload() }
  tab.click(if seed % 2 == 0 { "Hint" } else { at(0, "F4") })
  tab.click("Haze, night 1")
  saved = json.decode<Logbook>(saved_now(tab))
  for (night, entry) in others {
    expect tab.is_visible("{night.title()}, {entry.outcome().description}")
    expect saved.entry(night) == entry
  }
}

test "each tab tells of damage until a save succeeds, and that keeps the old text" with test_tabs {
  damaged = first_version.replace(`"had_hint":true`, `"had_hint":tru`)
  (tab, other) = (open_tab("/?night=haze-2"), open_tab("/?night=haze-1"))
  tab.store(:local, storage_key, damaged)
  other.reload()
  tab.set_storage_full(true)
  tab.click(at(0, "D2"))
  expect showing(tab, 0, "cross") == "D2" and tab.stored(:local, storage_key) == damaged
  expect [tab, other].all(it => notes(it).contains("Mist 1 couldn't be read"))

  tab.set_storage_full(false)
  tab.click("Hint")
  expect [tab, other].all(it => not notes(it).contains("couldn't be read"))
  expect tab.stored(:local, "{storage_key}.unread") == damaged
  tab.reload()
  expect showing(tab, 0, "cross") == "D2" and other.is_visible("The fog lifts")
}

test "a full logbook is salvaged, and even a hint that changes nothing saves it" with test_tabs {
  set_time_limit(120s)
  var texts = all_nights().map(night => written(night, Entry { was_solved: true }))
  texts[44].truncate(60)
  tab = open_blank_tab()
  tab.store(:local, storage_key, bound(texts))
  tab.visit("/")
  expect notes(tab).starts_with("The logbook was damaged. Mist 15 couldn't be read")
  tab.click("Hint")
  tab.reload()
  expect not notes(tab).contains("couldn't be read")
  tab.click("Haze, night 1")
  expect tab.count(css("[data-outcome=solved_alone]")) == 89
}

test "an open page shows damage at once, and each damaged text is kept aside" with test_tabs {
  tab = open_tab("/")
  tab.click(at(0, "F4"))
  for damaged in ["torn", "burnt"] {
    tab.store(:local, storage_key, damaged)
    expect showing(tab, 0, "cross") == "" and notes(tab).contains("couldn't be read")
    tab.click(at(0, "F4"))
    expect showing(tab, 0, "cross") == "F4" and not notes(tab).contains("couldn't be read")
  }

  expect tab.stored(:local, "{storage_key}.unread") == "torn"
  expect tab.stored(:local, "{storage_key}.unread.2") == "burnt"
}
