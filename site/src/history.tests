import test_tabs { css, open_tab, role }
import ./page_helpers { at, click_all, count_marks, empty_buoy, endings, open_laptop, showing }

with test_tabs

test "Undo and Redo go a mark at a time, and can take back Start over" {
  tab = open_tab("/")
  expect tab.is_disabled("Undo") and tab.is_disabled("Start over")
  click_all(tab, 1, "E4 E5")
  tab.click("Start over")
  tab.click("Rub them out")
  expect showing(tab, 1, "cross") == ""
  tab.click("Undo")
  tab.click("Undo")
  expect showing(tab, 1, "cross") == "E4"
  tab.click("Redo")
  expect showing(tab, 1, "cross") == "E4 E5"
}

test "each night keeps its own marks, and Undo doesn't reach across nights" {
  tab = open_tab("/")
  tab.click(at(0, "F4"))
  tab.click("Hint")
  tab.click("Haze, night 1")
  tab.click("Mist, night 3, not begun")
  expect tab.address() == "/?night=mist-3" and not tab.is_visible(role(:dialog))
  expect tab.count(css(".square[data-look=cross]")) == 0 and tab.count(css(".target")) == 0
  expect tab.is_disabled("Undo")

  tab.back()
  expect showing(tab, 0, "cross") == "F4"
}

test "Undo and Redo change only the night that's open" {
  tab = open_tab("/")
  tab.click(at(0, "F4"))
  tab.visit("/?night=mist-1")
  tab.click(at(0, "C2"))
  tab.click("Undo")
  expect showing(tab, 0, "cross") == ""
  tab.click("Redo")
  expect showing(tab, 0, "cross") == "C2"
  tab.visit("/?night=haze-1")
  expect showing(tab, 0, "cross") == "F4"
}

test "beginning, each mark and the ending are a step each" {
  tab = open_tab("/?night=mist-1")
  for target in ["Pencil", at(0, "C3"), "Pencil", empty_buoy, "Ink it"] { tab.click(target) }
  stages = [((0, 0), false), ((0, 0), true), ((0, 1), true), ((0, 5), true), ((5, 0), false)]
  for stage in reverse stages[..4] {
    tab.click("Undo")
    expect (count_marks(tab), tab.is_visible("Drop it")) == stage
  }

  expect tab.is_disabled("Undo")
  for stage in stages[1..] {
    tab.click("Redo")
    expect (count_marks(tab), tab.is_visible("Drop it")) == stage
  }
}

test "beginning a supposition leaves no earlier mark to redo" {
  tab = open_laptop()
  for target in [at(0, "F4"), "Undo"] { tab.click(target) }
  expect tab.is_enabled("Redo")
  tab.click("Pencil")
  expect tab.is_disabled("Redo")
  tab.click("Undo")
  expect endings(tab) == []
  tab.click("Redo")
  expect endings(tab) == ["Drop it"] and tab.is_disabled("Redo")
  expect tab.attribute(at(0, "F4"), "data-look") == "fog"
}
