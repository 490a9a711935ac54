// These click the squares and buoys of the first night, whose fog is listed in game.tests.
import test_tabs { css, open_tab }
import ./page_helpers { at, click_all, notes, showing }

with test_tabs

test "a click on a square that has cleared says why, and marks nothing" {
  tab = open_tab("/")
  click_all(tab, 1, "E4 E5")
  tab.click(at(2, "E6"))
  expect notes(tab) == "No boat could have reached E6 at 1 am from what's left at midnight."
  tab.click(at(0, "F4"))
  expect notes(tab) == "A boat on F4 at 11 pm would have had nowhere to go at midnight."
  tab.click(at(0, "A1"))
  expect notes(tab) == "There was no fog over A1 at 11 pm, so no boat was there."
  expect tab.count(css(".square[data-look=cross]")) == 2
}

test "with four boats marked, a cleared square doesn't speak of three" {
  tab = open_tab("/")
  tab.click(at(1, "C2"))
  for name in "D2 E2 D3 C2".words() { tab.right_click(at(1, name)) }
  tab.click(at(1, "D4"))
  expect notes(tab)
    .ends_with("More than three boats are marked elsewhere, so D4 at midnight is clear.")
}

test "the right button makes the other mark, and a third boat clears its chart" {
  tab = open_tab("/")
  tab.right_click(at(1, "D2"))
  tab.click("Boat")
  tab.click(at(1, "E2"))
  tab.right_click(at(1, "C2"))
  expect showing(tab, 1, "boat") == "D2 E2" and showing(tab, 1, "cross") == "C2"
  expect tab.name_of(css("#chart-1 .count")) == "2 of 3 boats marked"
  expect tab.count(css("#chart-1 .count .found")) == 2

  tab.click(at(1, "D3"))
  expect showing(tab, 1, "spare") == "C3 D4 E4 E5"
}

test "a click on a buoy makes the marks that it forces, as one step" {
  tab = open_tab("/")
  silent = "Buoy A3–B4 at 3 am: 0 boats"
  tab.click(silent)
  expect showing(tab, 4, "cross") == "A3 B3 B4" and tab.attribute(silent, "data-standing") == "met"
  tab.click("Undo")
  expect showing(tab, 4, "cross") == "" and tab.attribute(silent, "data-standing") == "waiting"

  tab.click("Buoy D2–E3 at midnight: 3 boats")
  expect showing(tab, 1, "boat") == "D2 E2 D3"
}

test "a buoy that forces nothing only says what it counted" {
  tab = open_tab("/")
  tab.click("Buoy E2–F3 at 11 pm: 1 boat")
  expect notes(tab).starts_with("At 11 pm the buoy at E2–F3 counted one boat in the four squares")
  expect tab.is_disabled("Undo")
}

test "a buoy with all three boats doesn't deny that the rest of its chart is empty" {
  tab = open_tab("/")
  tab.click("Buoy B3–C4 at 4 am: 3 boats")
  expect notes(tab)
    == "At 4 am the buoy at B3–C4 counted three boats in the four squares around it. By itself, that forces no new mark on those squares."
}
