import random
import test_tabs { BrowserTab, css, open_tab }
import ./grid { everywhere, name_of }
import ./page_helpers { at, click_all, drawn, notes, open_laptop, showing }

with test_tabs

test "a hint explains a step, shows where it is and marks it when asked" {
  tab = open_tab("/")
  tab.click("Hint")
  expect notes(tab)
    == "At midnight the buoy at D2–E3 counted three boats, and there's only just enough fog left beside it. So there are boats on D2, E2 and D3 at midnight."
  expect drawn(tab, ".target") == "D2 E2 D3" and tab.count(css("#chart-1 .target")) == 3
  expect tab.name_of(css(".cited")) == "Buoy D2–E3 at midnight: 3 boats"
  expect showing(tab, 1, "boat") == ""

  tab.click("Mark it")
  expect showing(tab, 1, "boat") == "D2 E2 D3"
  expect tab.count(css(".target")) == 0 and tab.is_focused("Hint")
}

test "a hint finds a wrong mark that the charts don't contradict yet" {
  tab = open_tab("/")
  tab.click(at(3, "B2"))
  expect tab.count(css(".troubled")) == 0
  tab.click("Hint")
  expect notes(tab) == "Your mark on B2 at 2 am is wrong."
  tab.click("Rub it out")
  expect showing(tab, 3, "cross") == ""
}

test "a hint goes away once the marks change" {
  tab = open_tab("/")
  tab.click("Hint")
  expect tab.is_visible("Mark it")
  tab.click(at(0, "F4"))
  expect not tab.is_visible("Mark it")
}

test "the progress counts carried crosses too" {
  tab = open_tab("/")
  click_all(tab, 1, "E4 E5")

  // The charts have 9, 8, 8, 8, 10 and 10 squares of fog, of which 18 have boats. Those two crosses
  // clear F4 at 11 pm, and E5 and E6 at 1 am. That leaves D6 at 2 am with a way in, from D5.
  expect notes(tab) == "5 of the 35 empty squares of fog are ruled out."
  expect tab.attribute(css("progress"), "max") == "35"
    and tab.attribute(css("progress"), "value") == "5"
}

test "a hint that weighs two clues shows the squares that it rests on" {
  tab = open_tab("/?night=murk-2")
  for _ in 0..33 { tab.press("h") }
  expect notes(tab).contains("an hour later there must be at least one boat on B2, C2 or C3.")
  expect drawn(tab, "#chart-3 .ground") == "B2 C2 C3"
    and drawn(tab, "#chart-3 .target") == "B1 C1 D1"
  expect tab.name_of(css(".cited")) == "Buoy B3–C4 at 1 am: 1 boat"
}

test "whatever is clicked, a chart that's outlined in red has its warning in the notes" {
  set_time_limit(120s)
  var rng = random.new(each(1, 2, 3)), warnings = 0
  tab = open_tab("/")
  tab.click(at(1, "D3"))
  for _ in 0..25 {
    square = at(rng.below(6), name_of(everywhere.squares()[rng.below(36)]))
    match rng.below(5) {
      0 => tab.click("Buoy D2–E3 at midnight: 3 boats")
      1 => tab.right_click(square)
      2 => tab.click("Hint")
      else => tab.click(square)
    }

    // A hint takes the warning's place, and names the wrong mark.
    is_troubled = tab.count(css(".troubled")) > 0
    if tab.is_visible("Rub it out") { continue }
    expect notes(tab).contains("Undo a mark, or click one to rub it out.") == is_troubled
    warnings += Int(is_troubled)
  }

  expect warnings > 0
}

test "a hint says which of a buoy's boats are marked already" {
  set_time_limit(120s)
  tab = open_tab("/?night=murk-7")
  for _ in 0..31 { tab.press("h") }
  expect notes(tab).starts_with(
    "At 1 am the buoy at D2–E3 counted two boats, and one is marked already, so the other must be on D2 or E2."
  )
  expect notes(tab).ends_with("So cross out C1, C2 and D5 at 1 am.")
}

// Returns the paragraphs of the notes and their list of guesses, from top to bottom.
fn lines(tab: BrowserTab) -> List<Text> { tab.texts(css("#notes :is(p, #guesses-title, li)")) }

test "in pencil, a remark takes the place of the words that say that there's no warning" {
  tab = open_laptop()
  no_warning = "There's no warning so far, though that doesn't prove that the pencil is right."
  (first, second) = ("A cross on F4 at 11 pm", "A cross on A3 at 4 am")
  count = "0 of the 35 empty squares of fog are ruled out in ink."
  for target in ["Pencil", at(0, "F4")] { tab.click(target) }
  expect lines(tab) == [no_warning, "Your guess:", first, count]
  tab.click("Pencil")
  expect lines(tab)
    == ["You're in pencil already. Drop it takes you back to ink.", "Your guess:", first, count]
  tab.click(at(5, "A3"))
  expect lines(tab) == [no_warning, "Your guesses:", first, second, count]
}

test "in pencil, a remark goes between a warning's words and the guesses, and there's no count" {
  tab = open_laptop()
  tab.click("Pencil")
  for target in [at(2, "E6"), at(4, "D5")] { tab.right_click(target) }
  tab.click(at(0, "A1"))
  expect lines(tab) == [
    "At 3 am the buoy at C5–D6 counted no boats, but you've marked more beside it.",
    "Your guesses and the ink can't all be right. Pencil the opposite will mark a cross on D5 at 3 am.",
    "There was no fog over A1 at 11 pm, so no boat was there.",
    "Your guesses:",
    "A boat on E6 at 1 am",
    "A boat on D5 at 3 am",
    "You can also rub one out, or drop them all.",
  ]
  expect tab.count(css("progress")) == 0
}
