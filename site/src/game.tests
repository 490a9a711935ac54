// These play the first night, whose fog is:
//   11 pm     E1 D2 E2 F2 D3 E3 D4 E4 F4
//   midnight  C2 D2 E2 C3 D3 D4 E4 E5
//   1 am      C1 B2 C2 D2 D4 D5 E5 E6
//   2 am      B1 A2 B2 C2 B3 C5 D5 D6
import test_tabs { css, open_tab }
import ./page_helpers { at, click_all, drawn, notes, showing }

with test_tabs

test "a cross is carried to the hours before and after, and rubbing it out brings them back" {
  tab = open_tab("/")
  click_all(tab, 1, "E4 E5")
  expect showing(tab, 1, "cross") == "E4 E5" and tab.count(css("#chart-1 .cross")) == 2
  expect showing(tab, 0, "no_way_out") == "F4"
  expect showing(tab, 2, "no_way_in") == "E5 E6"
  expect drawn(tab, "#chart-2 .puff.thick") == "C1 B2 C2 D2 D4 D5"
  expect tab.name_of(at(2, "E6")) == "E6 at 1 am, no way in"

  tab.click(at(1, "E5"))
  expect showing(tab, 2, "no_way_in") == "" and showing(tab, 0, "no_way_out") == "F4"
}

test "a wrong answer that's reached by crosses alone is pointed out" {
  tab = open_tab("/")

  // This is the true voyage, but for one boat that's on C5 at 3 am, and not on D4.
  wrong = ["E1 D2 E3", "E2 D2 D3", "D2 C2 D4", "C2 B2 D5", "C3 B2 C5", "C3 B3 C4"]
  for hour, boats in wrong {
    for name in showing(tab, hour, "fog").words() {
      if not boats.contains(name) { tab.click(at(hour, name)) }
    }
  }

  expect notes(tab).starts_with(
    "At 3 am the buoy at C5–D6 counted no boats, but too many of the last three squares are beside it."
  )
  expect tab.texts(css(".troubled h2")) == ["3 am"]
  expect tab.name_of(css(".buoy[data-standing^=too]")) == "Buoy C5–D6 at 3 am: 0 boats"
  tab.click("Haze, night 1")
  expect tab.is_visible("Haze, night 1, begun")
}

test "of several contradictions, the plainest is the one that's told" {
  tab = open_tab("/")

  // That leaves two squares, and so the buoy that counted three is short of fog too.
  click_all(tab, 1, "C2 C3 D3 D4 E4 E5")
  expect tab.attribute(css("#chart-1 .buoy"), "data-standing") == "too_few"
  expect notes(tab).starts_with("The chart for midnight has room for only two boats.")
}

test "a mark that contradicts a buoy is pointed out until it's rubbed out" {
  tab = open_tab("/")
  tab.click(at(1, "D3"))
  expect notes(tab).starts_with(
    "At midnight the buoy at D2–E3 counted three boats, but there isn't enough fog left beside it."
  )
  expect tab.texts(css(".troubled h2")) == ["midnight"]
  expect tab.attribute(css("#chart-1 .buoy"), "data-standing") == "too_few"

  tab.click(at(1, "D3"))
  expect tab.count(css(".troubled")) == 0
}

test "a click on the buoy that's in trouble leaves the warning on show" {
  tab = open_tab("/")
  tab.click(at(1, "D3"))
  tab.click("Buoy D2–E3 at midnight: 3 boats")
  expect notes(tab).contains("but there isn't enough fog left beside it.")
  expect notes(tab).contains("counted three boats in the four squares around it.")
}

test "crossing out all of one chart's fog frames that chart" {
  tab = open_tab("/")
  click_all(tab, 2, "C1 B2 C2 D2 D4 D5 E5 E6")
  expect tab.texts(css(".troubled h2")) == ["1 am"]
}
