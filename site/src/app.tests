import test_tabs { css, open_tab }
import ./page_helpers { drawn }

with test_tabs

test "the first night shows its fog and its reports, hour by hour" {
  tab = open_tab("/")
  expect tab.title() == "Haze, night 1 · Boats Inside the Fog"
  expect tab.texts(css(".chart h2")) == ["11 pm", "midnight", "1 am", "2 am", "3 am", "4 am"]
  expect drawn(tab, "#chart-0 .puff.thick") == "E1 D2 E2 F2 D3 E3 D4 E4 F4"
  expect drawn(tab, "#chart-2 .puff.thick") == "C1 B2 C2 D2 D4 D5 E5 E6"
  expect tab.count(css(".buoy")) == 7 and tab.texts(css("#chart-0 .buoy")) == ["1", "1", "1"]
  expect tab.texts("Buoy D2–E3 at midnight: 3 boats") == ["3"]
}

test "a buoy is drawn where its four squares meet" {
  tab = open_tab("/")
  map = tab.bounding_box(css("#chart-5 .map"))
  buoy = tab.bounding_box("Buoy B3–C4 at 4 am: 3 boats")
  expect (buoy.x + buoy.width / 2.0 - map.x - map.width / 3.0).abs() < 1.0
  expect (buoy.y + buoy.height / 2.0 - map.y - map.height / 2.0).abs() < 1.0
}

test "an address chooses the night, and a bad one gets the first" {
  expect open_tab("/?night=mist-12").title() == "Mist, night 12 · Boats Inside the Fog"
  expect open_tab("/?night=mist-99", browser: "other").title()
    == "Haze, night 1 · Boats Inside the Fog"
}
