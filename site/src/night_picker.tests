import test_tabs { css, open_tab, role }
import ./page_helpers { at, showing, solve_first_night }

with test_tabs

test "each night keeps its own marks, and Undo doesn't reach across nights" {
  tab = open_tab("/")
  tab.click(at(0, "F4"))
  tab.click("Hint")
  tab.click("Haze, night 1")
  tab.click("Mist, night 3, not begun")
  expect tab.address() == "/?night=mist-3" and not tab.is_visible(role(:dialog))
  expect tab.count(css(".square[data-look=cross]")) == 0 and tab.count(css(".target")) == 0
  expect tab.is_disabled("Undo")

  tab.back()
  expect showing(tab, 0, "cross") == "F4"
}

test "Undo and Redo change only the night that's open" {
  tab = open_tab("/")
  tab.click(at(0, "F4"))
  tab.visit("/?night=mist-1")
  tab.click(at(0, "C2"))
  tab.click("Undo")
  expect showing(tab, 0, "cross") == ""
  tab.click("Redo")
  expect showing(tab, 0, "cross") == "C2"
  tab.visit("/?night=haze-1")
  expect showing(tab, 0, "cross") == "F4"
}

test "the logbook tells a night that's begun from one that's solved, with or without hints" {
  tab = open_tab("/?night=mist-1")
  tab.click(at(0, "C2"))
  tab.visit("/?night=haze-1")
  had_hint = each(false, true)
  if had_hint { tab.click("Hint") }
  solve_first_night(tab)
  tab.click("Haze, night 1")
  expect tab.texts(css("h3 small")) == ["1 of 30 solved", "0 of 30 solved", "0 of 30 solved"]
  expect tab.is_visible("Mist, night 1, begun")
  expect tab.is_visible("Haze, night 1, solved {if had_hint { "with" } else { "without" }} hints")
}
