// These save the logbook in the browser, and open ones that are old or damaged.
import random
import test_tabs { BrowserTab, css, open_blank_tab, open_tab }
import ./damage { bound, spoiled, written }
import ./grid { name_of }
import ./logbook { Entry }
import ./night { Night, all_nights }
import ./old_saves { before_opposites, before_pencil, first_version }
import ./page_helpers {
  at, count_marks, endings, expect_boat_and_opposite, notes, saved_now, showing, solve_first_night,
  storage_key, strand_a_boat,
}
import ./samples { some_right_marks }
import ./setter { puzzle_for }

with test_tabs

test "looking around saves nothing to the logbook, even one that can't be read" {
  set_time_limit(120s)

  // Any save would drop the space, even if it changed nothing else.
  text = each("{first_version} ", "not a logbook")
  tab = open_blank_tab()
  tab.store(:local, storage_key, text)
  tab.visit("/?night=haze-2")
  always(
    () => tab.stored(:local, storage_key) == text,
    () => {
      for target in ["Boat", at(0, "A1"), "Pause", "Haze, night 2", "Murk, night 7, not begun"] {
        tab.click(target)
      }

      tab.back()
      tab.reload()
      for address in ["/", "/?night=haze-1", "/?night=rain-1"] {
        tab.visit(address)
        open_tab(address).close()
      }
    },
  )
  expect tab.stored(:local, storage_key) == text
}

test "the game can be played when what's saved is unreadable, or nothing can be saved" {
  tab = open_tab("/")
  tab.store(:local, storage_key, "not a logbook")
  tab.reload()
  tab.set_storage_full(true)
  tab.click(at(0, "F4"))
  tab.click(at(0, "E4"))
  expect showing(tab, 0, "cross") == "E4 F4"
}

test "marks that couldn't be saved are saved with the next one that can" {
  tab = open_tab("/")
  tab.click(at(0, "D4"))
  tab.set_storage_full(true)
  tab.click(at(0, "F4"))
  tab.set_storage_full(false)
  tab.click(at(0, "E4"))
  tab.reload()
  expect showing(tab, 0, "cross") == "D4 E4 F4"
}

test "a logbook from the first version still has its marks and its record" {
  tab = open_blank_tab()
  tab.store(:local, storage_key, first_version)
  tab.visit("/")
  tab.click("Haze, night 2")
  tab.click("Mist, night 1, begun")
  expect showing(tab, 0, "cross") == "C2"
  tab.click("Mist, night 1")
  tab.click("Haze, night 1, solved without hints")
  expect tab.is_visible("The fog lifts")
}

test "a logbook from before the pencil opens in ink, even with its last brace cut off" {
  cut = each(0, 1)
  tab = open_blank_tab()
  tab.store(:local, storage_key, before_pencil[..before_pencil.size - cut])
  tab.visit("/?night=haze-2")
  expect showing(tab, 0, "cross") == "D2" and count_marks(tab) == (1, 0) and endings(tab) == []
  expect notes(tab).contains("couldn't be read") == (cut == 1)

  // A supposition that's dropped leaves the text as the old page would have written it.
  tab.press("p")
  tab.press_in(at(0, "D3"), "x")
  expect count_marks(tab) == (1, 1)
  tab.press("d")
  expect saved_now(tab) == before_pencil
  tab.click("Haze, night 2")
  expect tab.is_visible("Haze, night 1, solved without hints")
}

test "a supposition that was saved before Pencil the opposite opens, and can use it" {
  tab = open_blank_tab()
  tab.store(:local, storage_key, before_opposites)
  tab.visit("/?night=mist-1")
  expect count_marks(tab) == (0, 6) and not notes(tab).contains("couldn't be read")
  tab.click("Pencil the opposite")
  expect_boat_and_opposite(tab)
  tab.click("Undo")
  expect count_marks(tab) == (0, 6) and saved_now(tab) == before_opposites
}

test "Pencil the opposite leaves the ink and the star of a night that's played again" {
  tab = open_blank_tab()
  tab.store(:local, storage_key, before_pencil)
  tab.visit("/?night=haze-1")
  tab.click("Start over")
  tab.press_in(at(0, "F4"), "x")
  inked = saved_now(tab)
  tab.press("p")
  for (hour, name) in [(2, "E6"), (4, "D5")] { tab.press_in(at(hour, name), "b") }
  tab.click("Pencil the opposite")
  expect count_marks(tab) == (1, 2)
  tab.press("d")
  expect saved_now(tab) == inked
  tab.click("Haze, night 1")
  expect tab.is_visible("Haze, night 1, solved without hints")
}

test "a damaged entry costs only its own night, and the page says which" {
  set_time_limit(120s)
  tab = open_tab("/")
  solve_first_night(tab)
  tab.visit("/?night=haze-2")
  tab.click(at(0, "D2"))
  tab.visit("/?night=haze-3")
  tab.click(at(0, "C4"))
  whole = saved_now(tab)
  third = whole.find_bytes("haze-3") else panic("Haze 3 wasn't saved")
  damaged = whole[..third] + whole[third..].replace(`"was_solved":false`, `"was_solved":"yes"`)
  tab.store(:local, storage_key, damaged)
  tab.reload()
  expect showing(tab, 0, "cross") == ""
  tab.click("Haze, night 3")
  expect tab.is_visible("Haze, night 1, solved without hints")
  expect tab.is_visible("Haze, night 3, not begun")
  tab.click("Haze, night 2, begun")
  expect showing(tab, 0, "cross") == "D2"
  expect notes(tab).contains("Haze 3 couldn't be read")
  expect tab.stored(:local, storage_key) == damaged

  tab.click(at(0, "D3"))
  expect not notes(tab).contains("couldn't be read")
  tab.reload()
  expect showing(tab, 0, "cross") == "D2 D3" and not notes(tab).contains("couldn't be read")
  tab.click("Haze, night 2")
  expect tab.is_visible("Haze, night 1, solved without hints")
  expect tab.stored(:local, "{storage_key}.unread") == damaged
}

test "a damaged logbook keeps a supposition that can be read" {
  tab = open_tab("/?night=mist-1")
  strand_a_boat(tab)
  whole = saved_now(tab)
  tab.store(:local, storage_key, whole[..whole.size - 1])
  tab.reload()
  expect count_marks(tab) == (0, 5) and notes(tab).contains("couldn't be read")
}

// Solves Haze 1, and makes a mark on each of the next four nights. Returns the saved text in two
// parts, of which the second begins with the name of Haze 2.
fn save_five_nights(tab: BrowserTab) -> (Text, Text) {
  solve_first_night(tab)
  for night in all_nights()[1..5] {
    tab.visit("/?night={night.slug()}")
    tab.click(at(0, name_of(puzzle_for(night).evidence.fog[0].squares()[0])))
  }

  whole = saved_now(tab)
  second = whole.find_bytes("haze-2") else panic("Haze 2 wasn't saved")
  (whole[..second], whole[second..])
}

test "a logbook that's cut short names a night, and says that others may be gone" {
  set_time_limit(120s)
  tab = open_tab("/")
  (start, rest) = save_five_nights(tab)
  tab.store(:local, storage_key, start + rest[..40])
  tab.reload()
  expect notes(tab).contains("Haze 2 couldn't be read")
  expect notes(tab).contains("other nights may be missing too")
  tab.click("Haze, night 5")
  expect tab.is_visible("Haze, night 1, solved without hints")
}

test "damage inside one night says nothing of the others" {
  set_time_limit(120s)
  tab = open_tab("/")
  (start, rest) = save_five_nights(tab)
  word = rest.find_bytes("false") else panic("Haze 2 isn't solved")
  tab.store(:local, storage_key, "{start}{rest[..word]}7{rest[word + "false".size..]}")
  for number in 3..=5 {
    tab.visit("/?night=haze-{number}")
    expect count_marks(tab) == (1, 0)
    expect tab.texts(css("#notes p.alarm"))
      == ["The logbook was damaged. Haze 2 couldn't be read, so it's not begun."]
  }
}

test "the page says so if nothing can be read, but not on a first visit" {
  tab = open_tab("/")
  expect not notes(tab).contains("couldn't be read")
  tab.store(:local, storage_key, `{"entries":`)
  tab.reload()
  expect notes(tab).starts_with("The logbook couldn't be read, so no night is begun.")
  tab.click("Haze, night 1")
  expect tab.count(css("[data-outcome=unopened]")) == 90
}

test "whatever spoils one entry, the other nights show and are saved as they were" {
  set_time_limit(120s)
  seed = u32(each(0..12))
  var rng = random.new(seed), entries = List<(Night, Entry)>()
  for night in rng.sample(all_nights()[1..], 4) {
    marks = some_right_marks(puzzle_for(night), seed)
    entries.push((night, Entry { marks, was_solved: rng.chance(0.7), had_hint: rng.chance(0.3) }))
  }

  victim = entries[rng.below(entries.size)].0
  others = entries.filter(it => it.0 != victim)
  tab = open_tab("/")
  if seed >= 6 { tab.click(at(0, "E4")) }  // The tab then holds an older logbook.

  // The page may meet the damage as it opens, hear of it later, or not know until it saves.
  tab.store(:local, storage_key, spoiled(entries, victim, seed), is_heard: seed % 3 == 1)
  if seed % 3 == 0 { tab.reload() }
  tab.click(if seed % 2 == 0 { "Hint" } else { at(0, "F4") })
  tab.click("Haze, night 1")
  resaved = json.decode<Logbook>(saved_now(tab))
  for (night, entry) in others {
    expect tab.is_visible("{night.title()}, {entry.outcome().description}")
    expect resaved.entry(night) == entry
  }
}

test "each tab tells of damage until a save succeeds, and that keeps the old text" {
  damaged = first_version.replace(`"had_hint":true`, `"had_hint":tru`)
  (tab, other) = (open_tab("/?night=haze-2"), open_tab("/?night=haze-1"))
  tab.store(:local, storage_key, damaged)
  other.reload()
  tab.set_storage_full(true)
  tab.click(at(0, "D2"))
  expect showing(tab, 0, "cross") == "D2" and tab.stored(:local, storage_key) == damaged
  expect [tab, other].all(it => notes(it).contains("Mist 1 couldn't be read"))

  tab.set_storage_full(false)
  tab.click("Hint")
  expect [tab, other].all(it => not notes(it).contains("couldn't be read"))
  expect tab.stored(:local, "{storage_key}.unread") == damaged
  tab.reload()
  expect showing(tab, 0, "cross") == "D2" and other.is_visible("The fog lifts")
}

test "a full logbook is salvaged, and even a hint that changes nothing saves it" {
  set_time_limit(120s)
  var texts = all_nights().map(night => written(night, Entry { was_solved: true }))
  texts[44].truncate(60)
  tab = open_blank_tab()
  tab.store(:local, storage_key, bound(texts))
  tab.visit("/")
  expect notes(tab).starts_with("The logbook was damaged. Mist 15 couldn't be read")
  tab.click("Hint")
  tab.reload()
  expect not notes(tab).contains("couldn't be read")
  tab.click("Haze, night 1")
  expect tab.count(css("[data-outcome=solved_alone]")) == 89
}

test "an open page shows damage at once, and each damaged text is kept aside" {
  tab = open_tab("/")
  tab.click(at(0, "F4"))
  for damaged in ["torn", "burnt"] {
    tab.store(:local, storage_key, damaged)
    expect showing(tab, 0, "cross") == "" and notes(tab).contains("couldn't be read")
    tab.click(at(0, "F4"))
    expect showing(tab, 0, "cross") == "F4" and not notes(tab).contains("couldn't be read")
  }

  expect tab.stored(:local, "{storage_key}.unread") == "torn"
  expect tab.stored(:local, "{storage_key}.unread.2") == "burnt"
}
