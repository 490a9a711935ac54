// These play in ink in two tabs that share a logbook. `is_heard: false` stands for a save that the
// tab hasn't heard of yet.
import random
import test_tabs { BrowserTab, css, open_blank_tab, open_tab }
import ./grid { name_of }
import ./night { Night }
import ./old_saves { first_version }
import ./page_helpers { at, showing, storage_key }
import ./setter { puzzle_for }

with test_tabs

test "two tabs take turns on one night, and neither can undo the other's marks" {
  (one, two) = (open_tab("/"), open_tab("/"))
  one.click(at(0, "F4"))
  two.click(at(0, "E4"))
  expect showing(one, 0, "cross") == "E4 F4" and one.is_disabled("Undo")
  two.click("Undo")
  expect showing(one, 0, "cross") == "F4"
}

test "a second tab on another night leaves the first alone" {
  one = open_tab("/")
  one.click(at(0, "F4"))
  two = open_tab("/?night=mist-1")
  two.click(at(0, "C2"))
  expect one.address() == "/?night=haze-1" and showing(one, 0, "cross") == "F4"
}

test "Start over can be taken back after another night is opened in a new tab" {
  tab = open_tab("/")
  tab.click(at(0, "F4"))
  tab.click("Start over")
  tab.click("Rub them out")
  _ = open_tab("/?night=mist-1")
  expect tab.is_enabled("Undo")
  tab.click("Undo")
  expect showing(tab, 0, "cross") == "F4"
}

test "a mark keeps what another tab has just saved, before this one has heard" {
  tab = open_tab("/?night=haze-2")
  tab.store(:local, storage_key, first_version, is_heard: false)
  tab.click(at(0, "D2"))
  tab.reload()
  expect showing(tab, 0, "cross") == "D2"
  tab.click("Haze, night 2")
  expect tab.is_visible("Mist, night 1, begun")
  expect tab.is_visible("Haze, night 1, solved without hints")
}

test "it keeps them on the same night too, and Undo can't erase them" {
  tab = open_tab("/?night=mist-1")
  tab.store(:local, storage_key, first_version, is_heard: false)
  tab.click(at(0, "D2"))
  expect showing(tab, 0, "cross") == "C2 D2" and tab.is_disabled("Undo")
}

// A browser has no lock on its storage, so any save can undo one that another tab is making.
test "a tab that's opening doesn't save the logbook over another tab's mark" {
  tab = open_blank_tab()
  tab.store(:local, storage_key, first_version)
  tab.visit("/?night=murk-7")
  expect tab.stored(:local, storage_key) == first_version
}

type Move = cross | hint | solve | start_over | change_night | reload
data Turn { is_second_tab: Bool, move: Move }

// All that a night's entry should hold, if one empty square is the only one that's crossed.
data Record {
  is_crossed: Bool = false,
  has_lifted: Bool = false,
  was_solved: Bool = false,
  had_hint: Bool = false,
}

fn Record.description(self) -> Str {
  if @was_solved {
    return if @had_hint { "solved with hints" } else { "solved without hints" }
  }

  if @is_crossed { "begun" } else { "not begun" }
}

const nights = [Night { weather: :haze, number: 1 }, Night { weather: :haze, number: 2 }]

fn play(tab: BrowserTab, night: Night, move: Move, edit record: Record) {
  puzzle = puzzle_for(night)
  match move {
    :cross => {
      empty = puzzle.evidence.fog[0].minus(puzzle.answer.boats_at(0)).squares()[0]
      tab.click(at(0, name_of(empty)))
      if not record.has_lifted { record.is_crossed = not record.is_crossed }
    }
    :hint => if not record.has_lifted {
      tab.click("Hint")
      if not record.was_solved { record.had_hint = true }
    }
    :solve => {
      for hour, fleet in puzzle.answer.fleets {
        for square in fleet { tab.right_click(at(hour, name_of(square))) }
      }

      record = Record { ..record, has_lifted: true, was_solved: true }
    }
    :start_over => if record.is_crossed or record.has_lifted {
      tab.click("Start over")
      if not record.has_lifted { tab.click("Rub them out") }
      record = Record { ..record, is_crossed: false, has_lifted: false }
    }
    :change_night => tab.visit("/?night={nights[2 - night.number].slug()}")
    :reload => tab.reload()
  }
}

// What a tab has besides the logbook. It lasts until the tab leaves its night, or that night's
// marks change.
data Desk { can_undo: Bool = false, shows_hint: Bool = false }

// Two tabs begin on different nights, and both are read back after each turn.
fn take_turns(turns: [Turn]) {
  tabs = [open_tab("/?night=haze-1"), open_tab("/?night=haze-2")]
  var opened = [0, 1], records = [Record {}; 2], desks = [Desk {}; 2]
  for turn in turns {
    who = Int(turn.is_second_tab)
    before = copy records[opened[who]]
    play(tabs[who], nights[opened[who]], turn.move, edit records[opened[who]])
    after = records[opened[who]]
    if (after.is_crossed, after.has_lifted) != (before.is_crossed, before.has_lifted) {
      desks[who] = Desk { can_undo: true }
      if opened[0] == opened[1] { desks[1 - who] = Desk {} }
    }

    if turn.move == :hint { desks[who].shows_hint = not after.has_lifted }
    if turn.move is :change_night | :reload { desks[who] = Desk {} }
    if turn.move == :change_night { opened[who] = 1 - opened[who] }
    for which, tab in tabs {
      record = records[opened[which]]
      expect Desk { can_undo: tab.is_enabled("Undo"), shows_hint: tab.is_visible("Mark it") }
        == desks[which]
      expect tab.count(css(".notes.solved")) == Int(record.has_lifted)
      expect tab.count(css("[data-look=cross]")) == Int(record.is_crossed and not record.has_lifted)
    }
  }

  tabs[0].click(nights[opened[0]].title())
  for which, night in nights {
    expect tabs[0].is_visible("{night.title()}, {records[which].description()}")
  }
}

// A page is slow to play, so this takes a few long sessions in place of many short ones.
test "two tabs on two nights agree with a plain record of each" {
  set_time_limit(120s)
  var rng = random.new(each(1, 2, 3, 4))
  take_turns(List.filled_by(16, _ => Turn {
    is_second_tab: rng.chance(0.5),
    move: Move.all[rng.below(Move.all.size)],
  }))
}

test "a hint counts only against its own night, and only until that's solved" {
  set_time_limit(120s)
  (first, second) = (false, true)
  take_turns(
    [
      (second, Move.hint), (first, Move.solve), (first, Move.start_over), (first, Move.hint),
      (second, Move.solve), (second, Move.change_night), (second, Move.cross), (first, Move.reload),
    ].map(((is_second_tab, move)) => Turn { is_second_tab, move })
  )
}
