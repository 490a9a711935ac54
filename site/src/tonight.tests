import test_tabs { open_tab }
import ./page_helpers { at, showing }

with test_tabs

test "an address chooses the night, and a bad one gets the first" {
  expect open_tab("/?night=mist-12").title() == "Mist, night 12 · Boats Inside the Fog"
  expect open_tab("/?night=mist-99", browser: "other").title()
    == "Haze, night 1 · Boats Inside the Fog"
}

test "a later visit opens the same night, with its marks" {
  tab = open_tab("/?night=mist-1")
  tab.click(at(0, "C2"))
  tab.close()
  later = open_tab("/")
  expect later.address() == "/?night=mist-1" and showing(later, 0, "cross") == "C2"
}
