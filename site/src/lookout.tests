import test_tabs { css, open_blank_tab, open_tab, wait }
import ./page_helpers { at, drawn, solve_first_night }

with test_tabs

test "the lookout plays a new night once, an hour a second" {
  tab = open_tab("/")
  wait(2100ms)
  expect tab.texts(css(".clock")) == ["1 am"]
  expect drawn(tab, ".lookout .puff.thick") == "C1 B2 C2 D2 D4 D5 E5 E6"
  wait(10s)
  expect tab.texts(css(".clock")) == ["4 am"] and tab.is_visible("Play the night")
}

test "Pause, the slider and a new mark each stop it" {
  tab = open_tab("/")
  tab.click("Pause")
  wait(3s)
  expect tab.texts(css(".clock")) == ["11 pm"]

  tab.click("Play the night")
  tab.type("Hour", "4")
  wait(3s)
  expect tab.texts(css(".clock")) == ["3 am"]

  tab.click("Play the night")
  tab.right_click(at(3, "D5"))
  wait(3s)
  expect tab.texts(css(".clock")) == ["2 am"] and drawn(tab, ".lookout .marked") == "D5"
}

test "a solved night plays again, with the boats under way" {
  tab = open_tab("/")
  solve_first_night(tab)
  expect drawn(tab, ".lookout .smuggler") == "E1 D2 E3"
  wait(10s)
  expect drawn(tab, ".lookout .smuggler") == "B3 C3 C4" and tab.count(css(".lookout .sailed")) == 15

  // A buoy's other tracks aren't marks, so they don't start it again.
  tab.click("Buoy C5–D6 at 3 am: 0 boats")
  expect tab.texts(css(".clock")) == ["4 am"]
}

test "it doesn't play by itself for someone who wants less motion" {
  tab = open_blank_tab()
  tab.set_reduced_motion(true)
  tab.visit("/")
  wait(3s)
  expect tab.texts(css(".clock")) == ["11 pm"]
}

test "it follows the pencil too, whose boats are drawn differently" {
  tab = open_tab("/")
  tab.right_click(at(3, "D5"))
  tab.click("Pencil")
  tab.right_click(at(4, "B2"))
  expect tab.texts(css(".clock")) == ["3 am"]
  tab.right_click(at(3, "C2"))
  expect drawn(tab, ".lookout .marked") == "C2 D5"
  expect drawn(tab, ".lookout .marked:has(.pencil)") == "C2"
  expect tab.name_of(css("#chart-3 .count")) == "2 of 3 boats marked, 1 in pencil"
  expect tab.count(css("#chart-3 .count .boat.pencil")) == 1
  expect tab.count(css("#chart-3 .square .boat.pencil")) == 1
}
