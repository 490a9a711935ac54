import test_tabs { open_tab, role }
import ./page_helpers { at, showing }

with test_tabs

test "Start over asks first, and keeps the marks unless the player agrees" {
  tab = open_tab("/?night=haze-2")
  tab.click(at(0, "D2"))
  tab.click("Start over")
  expect tab.is_focused("Keep my marks")
  tab.press(each("escape", "enter"))
  expect showing(tab, 0, "cross") == "D2" and not tab.is_visible(role(:dialog))

  tab.click("Start over")
  tab.click("Rub them out")
  expect showing(tab, 0, "cross") == ""
  tab.press("ctrl+z")
  expect showing(tab, 0, "cross") == "D2"
}

test "the question goes if the night changes, so it can't wipe another" {
  tab = open_tab("/")
  tab.click(at(0, "F4"))
  tab.click("Haze, night 1")
  tab.click("Haze, night 2, not begun")
  tab.click(at(0, "D2"))
  tab.click("Start over")
  expect tab.is_visible(role(:dialog))
  tab.back()
  expect not tab.is_visible(role(:dialog)) and showing(tab, 0, "cross") == "F4"
}
