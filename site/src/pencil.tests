// These play a supposition on the page, from its beginning to each of its endings.
import test_tabs { css, open_tab }
import ./page_helpers {
  at, count_marks, drawn, empty_buoy, endings, guesses, notes, pencilled, showing,
  solve_first_night, strand_a_second_boat,
}

with test_tabs

test "pencil is carried like ink, but leaves the ink and its count alone" {
  tab = open_tab("/")
  tab.click(at(0, "D3"))
  tab.click("Pencil")
  tab.click(at(0, "E4"))
  expect [0, 1, 2, 3].map(hour => pencilled(tab, hour)) == ["E4", "E5", "E6", ""]
  expect tab.name_of(at(0, "E4")) == "E4 at 11 pm, crossed out, in pencil"
  expect tab.name_of(at(1, "E5")) == "E5 at midnight, no way in, in pencil"
  expect tab.name_of(at(1, "C3")) == "C3 at midnight, no way in"
  expect notes(tab).contains("2 of the 35") and tab.attribute(css("progress"), "value") == "2"

  tab.click(at(0, "D3"))
  expect notes(tab).contains("D3 at 11 pm is ink") and count_marks(tab) == (1, 1)
  tab.right_click(at(0, "D3"))
  expect showing(tab, 0, "cross") == "D3 E4"
  tab.click(at(1, "E5"))
  expect notes(tab).contains("from what's left at 11 pm. That rests on your pencil.")

  tab.click("Drop it")
  expect showing(tab, 0, "cross") == "D3" and showing(tab, 1, "no_way_in") == "C3"
  expect tab.count(css(".square.pencil")) == 0 and endings(tab) == [] and tab.is_focused("Pencil")
}

test "a guess that leads to a warning can be inked the other way, and Undo brings it back" {
  tab = open_tab("/?night=mist-1")
  tab.click("Pencil")
  expect endings(tab) == ["Drop it"] and tab.is_disabled("Hint")
  tab.right_click(at(2, "E5"))
  expect endings(tab) == ["Drop it", "Ink it"] and tab.count(css(".troubled")) == 0
  tab.click(empty_buoy)
  expect showing(tab, 1, "cross") == "D4 E4 D5 E5" and showing(tab, 2, "stranded") == "E5"
  expect endings(tab) == ["Drop it", "Ink the opposite"] and count_marks(tab) == (0, 5)
  expect notes(tab).ends_with("So if your ink is right, there was no boat on E5 at 1 am.")
  expect guesses(tab) == ["A boat on E5 at 1 am"]

  tab.click("Ink the opposite")
  expect count_marks(tab) == (1, 0) and showing(tab, 2, "cross") == "E5" and endings(tab) == []
  expect tab.texts(css(".clock")) == ["1 am"]
  tab.click("Undo")
  expect count_marks(tab) == (0, 5) and notes(tab).contains("The boat on E5 at 1 am is stranded.")
  expect tab.texts(css(".troubled h2")) == ["1 am"]
}

test "with two guesses nothing can be inked, until one is rubbed out with what came after it" {
  tab = strand_a_second_boat()
  expect guesses(tab) == ["A boat on C3 at 11 pm", "A boat on E5 at 1 am"]
  expect notes(tab).contains("Your guesses and the ink can't all be right.")
  expect endings(tab) == ["Drop it", "Pencil the opposite"]

  tab.click(at(2, "E5"))
  expect count_marks(tab) == (0, 1) and tab.count(css(".troubled")) == 0
  tab.click("Ink it")
  expect count_marks(tab) == (1, 0) and showing(tab, 0, "boat") == "C3"
}

test "a buoy's mark that's changed is a guess, and the rest of its step goes" {
  tab = open_tab("/?night=mist-1")
  for target in ["Pencil", empty_buoy] { tab.click(target) }
  expect guesses(tab) == [] and count_marks(tab) == (0, 4)
  tab.right_click(at(1, "D4"))
  expect guesses(tab) == ["A boat on D4 at midnight"] and count_marks(tab) == (0, 1)
  tab.click("Ink the opposite")
  expect showing(tab, 1, "cross") == "D4"
}

test "a warning before any guess blames the ink, and Undo takes back Start over" {
  tab = open_tab("/")
  tab.right_click(at(0, "E4"))
  expect tab.count(css(".troubled")) == 0
  tab.click("Pencil")
  tab.click("Buoy D2–E3 at midnight: 3 boats")
  expect tab.name_of(at(0, "E4")) == "E4 at 11 pm, stranded boat"
  expect notes(tab).contains("some ink is wrong")
  tab.right_click(at(5, "B3"))
  expect guesses(tab) == ["A boat on B3 at 4 am"] and endings(tab) == ["Drop it"]
  expect notes(tab).contains("some ink is wrong")

  tab.click("Start over")
  tab.click("Rub them out")
  expect count_marks(tab) == (0, 0) and endings(tab) == []
  tab.click("Undo")
  expect count_marks(tab) == (1, 4) and guesses(tab) == ["A boat on B3 at 4 am"]
}

test "pencil that all fits doesn't lift the fog until it's inked, and costs no star" {
  set_time_limit(120s)
  tab = open_tab("/")
  tab.click("Pencil")
  solve_first_night(tab)
  tab.press("h")
  for _ in 0..2 {
    expect notes(tab).starts_with("It all fits.") and guesses(tab).size == 18
    expect tab.count(css(".smuggler")) == 0 and notes(tab).contains("0 of the 35")
    tab.click("Haze, night 1")
    expect tab.is_visible("Haze, night 1, begun")
    tab.reload()
  }

  tab.click("Ink it")
  expect tab.is_visible("The fog lifts") and tab.is_focused(css("#notes"))
  expect drawn(tab, ".lookout .smuggler") == "E1 D2 E3"
  tab.click("Haze, night 1")
  expect tab.is_visible("Haze, night 1, solved without hints")
}

test "Pencil puts a hint away, and is off once the fog has lifted" {
  tab = open_tab("/")
  tab.click("Hint")
  tab.press("p")
  expect tab.count(css(".target")) == 0 and not tab.is_visible("Mark it")
  tab.press("d")
  solve_first_night(tab)
  tab.press("p")
  expect tab.is_disabled("Pencil") and endings(tab) == []
}

test "Start over ends even a supposition that has no marks" {
  tab = open_tab("/")
  for target in ["Pencil", "Start over", "Rub them out"] { tab.click(target) }
  expect endings(tab) == [] and tab.is_disabled("Start over")
}

test "a supposition can be made and ended by keyboard alone" {
  tab = open_tab("/")
  tab.focus(at(0, "A1"))
  for key in ["p", "pagedown", "down", "right", "right", "right", "x", "h", "i"] { tab.press(key) }
  expect notes(tab).starts_with(
    "At midnight the buoy at D2–E3 counted three boats, but there isn't enough fog left beside it. So if your ink is right, there was a boat on D2 at midnight."
  )
  expect count_marks(tab) == (0, 1) and tab.count(css(".target")) == 0
  expect notes(tab).ends_with("Hint is off while you're in pencil.")

  if each(true, false) {
    tab.press("o")
    expect tab.is_focused(at(1, "D2"))
  } else {
    for _ in 0..20 {
      if not tab.is_focused("Ink the opposite") { tab.press("tab") }
    }

    tab.press("enter")
  }

  expect count_marks(tab) == (1, 0) and showing(tab, 1, "boat") == "D2"
}

test "D drops the pencil and I inks it, and they do nothing outside a supposition" {
  tab = open_tab("/")
  tab.focus(at(0, "F4"))
  for key in ["d", "i", "o"] { tab.press(key) }
  expect tab.is_disabled("Undo")
  for key in ["p", "x", "o", "d"] { tab.press(key) }
  expect count_marks(tab) == (0, 0) and endings(tab) == []
  for key in ["p", "x", "i"] { tab.press(key) }
  expect count_marks(tab) == (1, 0) and endings(tab) == []
}

test "Pencil the opposite turns the last guess into a mark that isn't one, in one step for Undo" {
  tab = strand_a_second_boat()
  expect notes(tab).contains("Pencil the opposite will mark a cross on E5 at 1 am.")
  tab.click("Pencil the opposite")
  expect tab.is_focused(css("#notes")) and tab.texts(css(".clock")) == ["1 am"]
  for _ in 0..2 {
    expect count_marks(tab) == (0, 2) and showing(tab, 0, "boat") == "C3"
    expect tab.name_of(at(2, "E5")) == "E5 at 1 am, crossed out, in pencil"
    expect guesses(tab) == ["A boat on C3 at 11 pm"] and tab.count(css(".troubled")) == 0
    expect endings(tab) == ["Drop it", "Ink it"]

    tab.click("Undo")
    expect count_marks(tab) == (0, 6) and notes(tab).contains("The boat on E5 at 1 am is stranded.")
    expect endings(tab) == ["Drop it", "Pencil the opposite"]
    tab.click("Redo")
  }
}

test "an opposite that's changed is a guess, and it's rubbed out alone or with an earlier guess" {
  tab = strand_a_second_boat()
  tab.click("Pencil the opposite")
  tab.click(at(2, "E5"))
  expect guesses(tab) == ["A boat on C3 at 11 pm", "A boat on E5 at 1 am"]
  tab.click("Undo")
  tab.press_in(at(2, "E5"), "x")
  expect count_marks(tab) == (0, 1) and guesses(tab) == ["A boat on C3 at 11 pm"]
  tab.click("Undo")
  tab.click(at(0, "C3"))
  expect count_marks(tab) == (0, 0) and endings(tab) == ["Drop it"]
}

test "Pencil the opposite can be pressed again for as long as two guesses have a warning" {
  tab = open_tab("/")
  for target in ["Pencil", "Boat", at(0, "E1"), at(2, "E6"), at(4, "D5")] { tab.click(target) }
  tab.click("Pencil the opposite")
  expect tab.is_focused("Pencil the opposite") and count_marks(tab) == (0, 3)
  expect notes(tab).contains("will mark a cross on E6 at 1 am.")
  tab.click("Pencil the opposite")
  expect count_marks(tab) == (0, 2) and showing(tab, 2, "cross") == "E6"
  expect guesses(tab) == ["A boat on E1 at 11 pm"] and endings(tab) == ["Drop it", "Ink it"]
}

test "Pencil the opposite isn't offered if there was a warning before the first guess" {
  tab = open_tab("/")
  tab.right_click(at(0, "E4"))
  for target in ["Pencil", "Buoy D2–E3 at midnight: 3 boats"] { tab.click(target) }
  for name in ["B3", "C3"] { tab.right_click(at(5, name)) }
  tab.press("o")
  expect notes(tab).contains("some ink is wrong") and not notes(tab).contains("the opposite")
  expect guesses(tab).size == 2 and endings(tab) == ["Drop it"]
}

test "O pencils the opposite of an inner guess, and then inks the opposite of the outer one" {
  tab = open_tab("/")
  tab.press("p")
  for (hour, name) in [(2, "E6"), (4, "D5")] { tab.press_in(at(hour, name), "b") }
  expect notes(tab).starts_with("At 3 am the buoy at C5–D6 counted no boats")
  tab.press("o")
  expect tab.name_of(at(4, "D5")) == "D5 at 3 am, crossed out, in pencil"
  expect showing(tab, 2, "stranded") == "E6" and endings(tab) == ["Drop it", "Ink the opposite"]
  expect tab.is_focused(at(4, "D5"))
  tab.press("o")
  expect count_marks(tab) == (1, 0) and showing(tab, 2, "cross") == "E6" and endings(tab) == []
}

test "O waits for a warning, and then pencils a boat for a guessed cross" {
  tab = open_tab("/")
  tab.press("p")
  for (hour, name) in [(0, "E1"), (5, "B3")] { tab.press_in(at(hour, name), "b") }
  tab.press("o")
  boats: List<Text> = ["A boat on E1 at 11 pm", "A boat on B3 at 4 am"]
  expect count_marks(tab) == (0, 2) and guesses(tab) == boats
  expect endings(tab) == ["Drop it", "Ink it"]

  tab.press_in(at(1, "D2"), "x")
  expect endings(tab) == ["Drop it", "Pencil the opposite"]
  expect notes(tab).contains("Pencil the opposite will mark a boat on D2 at midnight.")
  tab.press("o")
  expect tab.name_of(at(1, "D2")) == "D2 at midnight, boat, in pencil"
  expect count_marks(tab) == (0, 3) and guesses(tab) == boats and tab.count(css(".troubled")) == 0
}

test "a double click on Pencil the opposite doesn't press the ending that takes its place" {
  tab = open_tab("/")
  tab.press("p")
  for (hour, name) in [(2, "E6"), (4, "D5")] { tab.press_in(at(hour, name), "b") }
  tab.double_click("Pencil the opposite")
  expect count_marks(tab) == (0, 2) and endings(tab) == ["Drop it", "Ink the opposite"]
}
