import test_tabs { css, open_tab }
import ./page_helpers { at, solve_first_night }

with test_tabs

test "the logbook tells a night that's begun from one that's solved, with or without hints" {
  tab = open_tab("/?night=mist-1")
  tab.click(at(0, "C2"))
  tab.visit("/?night=haze-1")
  had_hint = each(false, true)
  if had_hint { tab.click("Hint") }
  solve_first_night(tab)
  tab.click("Haze, night 1")
  expect tab.texts(css("h3 small")) == ["1 of 30 solved", "0 of 30 solved", "0 of 30 solved"]
  expect tab.is_visible("Mist, night 1, begun")
  expect tab.is_visible("Haze, night 1, solved {if had_hint { "with" } else { "without" }} hints")
}
