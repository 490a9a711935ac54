// These open the page, and check that it shows the right night in the right places.
import test_tabs { css, open_blank_tab, open_tab, role }
import ./grid { name_of }
import ./night { Night, Weather, all_nights, hour_name }
import ./page_helpers {
  at, click_all, drawn, is_over, notes, open_laptop, showing, solve_first_night,
}
import ./samples { names }
import ./setter { puzzle_for }

with test_tabs

test "the first night shows its fog and its reports, hour by hour" {
  tab = open_tab("/")
  expect tab.title() == "Haze, night 1 · Boats Inside the Fog"
  expect tab.texts(css(".chart h2")) == ["11 pm", "midnight", "1 am", "2 am", "3 am", "4 am"]
  expect drawn(tab, "#chart-0 .puff.thick") == "E1 D2 E2 F2 D3 E3 D4 E4 F4"
  expect drawn(tab, "#chart-2 .puff.thick") == "C1 B2 C2 D2 D4 D5 E5 E6"
  expect tab.count(css(".buoy")) == 7 and tab.texts(css("#chart-0 .buoy")) == ["1", "1", "1"]
  expect tab.texts("Buoy D2–E3 at midnight: 3 boats") == ["3"]
}

// The tests that hold the puzzles fixed run as native code, and the page sets them in JavaScript.
test "a night shows the fog and the reports that its puzzle has" {
  night = Night { weather: each(:haze, :mist, :murk), number: each(2, 15, 30) }
  evidence = puzzle_for(night).evidence
  tab = open_tab("/?night={night.slug()}")
  expect tab.count(css(".buoy")) == evidence.reports.size
  for report in evidence.reports {
    label = "Buoy {report.buoy.name()} at {hour_name(report.hour)}"
    expect tab.texts(css("#chart-{report.hour} .buoy[aria-label^='{label}']")) == ["{report.boats}"]
  }

  for hour, bank in evidence.fog { expect showing(tab, hour, "fog") == names(bank) }
}

test "the page sets the same fog and reports as native code, on all ninety nights" {
  set_time_limit(4m)
  weather = each(Weather.all)
  tab = open_blank_tab()
  for night in all_nights().filter(it => it.weather == weather) {
    evidence = puzzle_for(night).evidence
    var wanted = evidence.reports.map(
      it => "[aria-label^='Buoy {it.buoy.name()} at {hour_name(it.hour)}: {it.boats} ']"
    )
    for hour, bank in evidence.fog {
      wanted += bank.squares().map(it => "#chart-{hour} [data-look=fog][data-square={name_of(it)}]")
    }

    tab.visit("/?night={night.slug()}")
    expect tab.count(css(wanted.join(", "))) == wanted.size
    expect tab.count(css(".buoy, [data-look=fog]")) == wanted.size
  }
}

test "the first moves in README.md go as it says" {
  tab = open_laptop()
  expect tab.is_visible("Buoy D2–E3 at midnight: 3 boats")
  for name in "D2 E2 D3".words() { tab.right_click(at(1, name)) }
  expect showing(tab, 1, "boat") == "D2 E2 D3" and showing(tab, 1, "fog") == ""
  expect showing(tab, 2, "fog") == "C2 D2 D4" and showing(tab, 0, "no_way_out") == "E4 F4"

  tab.click(at(0, "E4"))
  expect notes(tab) == "A boat on E4 at 11 pm would have had nowhere to go at midnight."

  tab.click("Buoy E3–F4 at 11 pm: 1 boat")
  expect showing(tab, 0, "boat") == "E3"

  expect tab.is_visible("Buoy C5–D6 at 3 am: 0 boats") and showing(tab, 5, "no_way_in") == "A4"
  click_all(tab, 4, "C5 D5")
  expect showing(tab, 4, "cross") == "C5 D5" and showing(tab, 5, "no_way_in") == "A4 B5 C5"
  expect tab.count(css(".troubled")) == 0
}

test "a buoy is drawn where its four squares meet" {
  tab = open_tab("/")
  map = tab.bounding_box(css("#chart-5 .map"))
  buoy = tab.bounding_box("Buoy B3–C4 at 4 am: 3 boats")
  expect (buoy.x + buoy.width / 2.0 - map.x - map.width / 3.0).abs() < 1.0
  expect (buoy.y + buoy.height / 2.0 - map.y - map.height / 2.0).abs() < 1.0
}

test "the fog and the boats are drawn over the squares that they're named for" {
  tab = open_tab("/")
  expect is_over(tab, "#chart-0 .puff.thick[data-square=E1]", 0, "E1")
  expect is_over(tab, "#chart-2 .puff.thick[data-square=D5]", 2, "D5")
  solve_first_night(tab)
  expect is_over(tab, "#chart-0 .smuggler.curlew", 0, "E1")
  expect is_over(tab, "#chart-3 .smuggler.nightjar", 3, "D5")
}

test "the keys are listed, and don't work behind their dialog" {
  tab = open_tab("/")
  tab.click("Keys")
  expect tab.has_text(role(:dialog), "Switch between Cross and Boat")
  expect tab.has_text(role(:dialog), "Pencil: begin a supposition")
  expect tab.has_text(role(:dialog), "Pencil the opposite of the last of several")
  tab.press("h")
  tab.press("escape")
  expect not tab.is_visible(role(:dialog)) and tab.count(css(".target")) == 0
}

test "random clicks never break the page, before or after the fog lifts" {
  set_time_limit(120s)
  tab = open_tab("/")
  if each(false, true) { solve_first_night(tab) }
  tab.run_random_steps(40)
}
