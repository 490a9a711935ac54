import test_tabs { BoundingBox, BrowserTab, css, open_blank_tab, open_tab, role }
import ./grid { name_of }
import ./night { Night, Weather, all_nights, hour_name }
import ./page_helpers {
  are_wholly_readable, at, count_marks, drawn, endings, first_answer, is_in_sight, is_over, lies_in,
  open_phone, open_touch_screen, resize_window, showing, solve_first_night, tap_each,
}
import ./samples { names }
import ./setter { puzzle_for }

with test_tabs

test "the first night shows its fog and its reports, hour by hour" {
  tab = open_tab("/")
  expect tab.title() == "Haze, night 1 · Boats Inside the Fog"
  expect tab.texts(css(".chart h2")) == ["11 pm", "midnight", "1 am", "2 am", "3 am", "4 am"]
  expect drawn(tab, "#chart-0 .puff.thick") == "E1 D2 E2 F2 D3 E3 D4 E4 F4"
  expect drawn(tab, "#chart-2 .puff.thick") == "C1 B2 C2 D2 D4 D5 E5 E6"
  expect tab.count(css(".buoy")) == 7 and tab.texts(css("#chart-0 .buoy")) == ["1", "1", "1"]
  expect tab.texts("Buoy D2–E3 at midnight: 3 boats") == ["3"]
}

// The tests that hold the puzzles fixed run as native code, and the page sets them in JavaScript.
test "a night shows the fog and the reports that its puzzle has" {
  night = Night { weather: each(:haze, :mist, :murk), number: each(2, 15, 30) }
  evidence = puzzle_for(night).evidence
  tab = open_tab("/?night={night.slug()}")
  expect tab.count(css(".buoy")) == evidence.reports.size
  for report in evidence.reports {
    label = "Buoy {report.buoy.name()} at {hour_name(report.hour)}"
    expect tab.texts(css("#chart-{report.hour} .buoy[aria-label^='{label}']")) == ["{report.boats}"]
  }

  for hour, bank in evidence.fog { expect showing(tab, hour, "fog") == names(bank) }
}

test "the page sets the same fog and reports as native code, on all ninety nights" {
  set_time_limit(4m)
  weather = each(Weather.all)
  tab = open_blank_tab()
  for night in all_nights().filter(it => it.weather == weather) {
    evidence = puzzle_for(night).evidence
    var wanted = evidence.reports.map(
      it => "[aria-label^='Buoy {it.buoy.name()} at {hour_name(it.hour)}: {it.boats} ']"
    )
    for hour, bank in evidence.fog {
      wanted += bank.squares().map(it => "#chart-{hour} [data-look=fog][data-square={name_of(it)}]")
    }

    tab.visit("/?night={night.slug()}")
    expect tab.count(css(wanted.join(", "))) == wanted.size
    expect tab.count(css(".buoy, [data-look=fog]")) == wanted.size
  }
}

test "a buoy is drawn where its four squares meet" {
  tab = open_tab("/")
  map = tab.bounding_box(css("#chart-5 .map"))
  buoy = tab.bounding_box("Buoy B3–C4 at 4 am: 3 boats")
  expect (buoy.x + buoy.width / 2.0 - map.x - map.width / 3.0).abs() < 1.0
  expect (buoy.y + buoy.height / 2.0 - map.y - map.height / 2.0).abs() < 1.0
}

test "the fog and the boats are drawn over the squares that they're named for" {
  tab = open_tab("/")
  expect is_over(tab, "#chart-0 .puff.thick[data-square=E1]", 0, "E1")
  expect is_over(tab, "#chart-2 .puff.thick[data-square=D5]", 2, "D5")
  solve_first_night(tab)
  expect is_over(tab, "#chart-0 .smuggler.curlew", 0, "E1")
  expect is_over(tab, "#chart-3 .smuggler.nightjar", 3, "D5")
}

test "an address chooses the night, and a bad one gets the first" {
  expect open_tab("/?night=mist-12").title() == "Mist, night 12 · Boats Inside the Fog"
  expect open_tab("/?night=mist-99", browser: "other").title()
    == "Haze, night 1 · Boats Inside the Fog"
}

test "the charts fit a phone, a tablet and a laptop, with squares that a finger can hit" {
  tab = open_tab("/")
  for (width, height, across) in [(360, 700, 2), (820, 1100, 3), (1280, 720, 6)] {
    tab.resize(width, height)
    charts = tab.bounding_boxes(css(".chart"))
    hint = tab.bounding_box("Hint")
    expect not tab.overflows_horizontally(css("html"))
    expect charts.count(box => box.y == charts[0].y) == across
    expect tab.bounding_box(at(0, "A1")).width >= 24.0
    expect hint.y + hint.height <= F64(height)
  }
}

test "the tools fit on one line, or on two down the side of a phone" {
  set_time_limit(120s)
  tab = if each(false, true) { open_touch_screen() } else { open_tab("/") }
  for width in [360, 390, 448, 512, 704, 1120, 1280, 1366, 1600] {
    tab.resize(width, 800)
    expect tab.bounding_box(css(".toolbar")).height < 50.0
  }

  tab.resize(667, 375)
  expect tab.bounding_box("Undo").y == tab.bounding_box("Hint").y
}

test "on a phone, a hint brings its chart out from behind the notes" {
  tab = open_tab("/")
  tab.resize(360, 600)
  tab.click("Hint")
  tab.click("Mark it")
  tab.click(at(5, "A3"))
  tab.click("Hint")
  (target, notes) = (tab.bounding_boxes(css(".target"))[0], tab.bounding_box(css(".notes")))
  expect target.y >= 0.0 and not target.overlaps(notes)
}

test "in a narrow window, the arrow keys bring a square out from behind the notes" {
  tab = open_tab("/")
  window = resize_window(tab, 1024, 700)
  tab.focus(at(3, "A1"))
  for _ in 0..5 {
    tab.press("down")
    expect is_in_sight(tab, css(":focus"), window)
  }
}

test "the notes never hide what a key or a hint has led to, even at their tallest" {
  set_time_limit(4m)
  (width, height) = each((360, 640), (390, 844), (640, 400), (1024, 700))

  // The eighth hint of this night is the longest that hints alone lead to.
  tab = open_tab("/?night=murk-28")
  window = resize_window(tab, width, height)
  for _ in 0..14 { tab.press("h") }
  tab.focus(at(0, "A1"))
  tab.press("h")
  expect drawn(tab, "#chart-3 .target") == "E3 F3 E4 F4"
    and is_in_sight(tab, css(".target"), window)

  for hour in [0, 3, 5] {
    tab.focus(at(hour, "A1"))
    for _ in 0..5 {
      tab.press("down")
      expect is_in_sight(tab, css(":focus"), window)
    }
  }

  // From the first square, Tab stops at every buoy.
  tab.focus(at(0, "A1"))
  for _ in 0..tab.count(css(".buoy")) {
    tab.press("tab")
    expect is_in_sight(tab, css(":focus"), window)
  }
}

// The hint's whole chart, the notes, and the hint's last line and button have to be in the window
// together.
fn expect_hint_in_sight(tab: BrowserTab, window: BoundingBox) {
  expect is_in_sight(tab, css(".chart:has(.target)"), window)
  expect lies_in(tab.bounding_box(css(".notes")), window)
  expect are_wholly_readable(tab, [":is(strong, .trouble)", "button"], window)
}

test "on a phone on its side, a hint doesn't hide its own squares" {
  set_time_limit(120s)
  tab = open_tab("/?night=murk-7")
  window = resize_window(tab, 844, 390)
  for _ in 0..30 { tab.press("h") }
  tab.click("Hint")
  expect drawn(tab, "#chart-2 .target") == "C1 C2 D5"
  expect_hint_in_sight(tab, window)
}

test "on any phone, either way up, every hint of a night is in sight with its whole chart" {
  set_time_limit(6m)
  (width, height) = each((360, 560), (390, 664), (844, 390), (667, 375), (600, 320), (932, 430))
  (tab, window) = open_phone(width, height, night: "murk-28")
  expect not tab.overflows_horizontally(css("html")) and tab.bounding_box(at(0, "A1")).width >= 24.0

  // The first hint is about this wrong cross.
  boat = puzzle_for(Night { weather: :murk, number: 28 }).answer.fleets[5][0]
  tab.click(at(5, name_of(boat)))
  var hints = 0
  while tab.is_enabled("Hint") {
    // The player may have scrolled to either end of the page.
    tab.focus(if hints % 2 == 0 { "Murk, night 28" } else { "Hour" })
    tab.click("Hint")
    expect_hint_in_sight(tab, window)
    tab.click(css("#notes button"))
    hints += 1
  }

  expect tab.is_visible("The fog lifts")
}

test "a hint stays in sight when the phone is turned on its side" {
  set_time_limit(120s)
  tab = open_tab("/?night=murk-7")
  tab.resize(390, 844)
  for _ in 0..31 { tab.press("h") }
  expect_hint_in_sight(tab, resize_window(tab, 844, 390))
}

test "on a phone, a supposition is made by touch, with its warning and its endings in sight" {
  set_time_limit(120s)
  (width, height) = each((390, 844), (360, 640), (667, 375), (600, 320))
  (tab, window) = open_phone(width, height)
  tab.tap("Pencil")
  tab.tap(at(1, "D2"))
  expect tab.count(css(".endings button")) == 2 and not tab.overflows_horizontally(css("html"))
  expect tab.bounding_boxes(css(".endings button")).all(box => lies_in(box, window))
  expect are_wholly_readable(tab, ["strong"], window)
  expect height < 375 or are_wholly_readable(tab, [".guesses"], window)

  tab.tap("Ink the opposite")
  expect showing(tab, 1, "boat") == "D2" and tab.count(css(".square.pencil")) == 0
}

// The buttons, the warning and what follows from it can all be seen without scrolling.
fn expect_warning_in_sight(tab: BrowserTab, window: BoundingBox) {
  bar = tab.bounding_box(css(".endings"))
  expect lies_in(bar, window)
  expect tab.bounding_boxes(css(".endings button")).all(box => lies_in(box, bar))
  expect are_wholly_readable(tab, [".trouble p", "strong"], window)
  expect not tab.overflows_horizontally(css("html"))
}

test "on a phone, a guess inside a guess is turned by touch, with each button in sight" {
  set_time_limit(120s)
  (width, height) = each((390, 844), (360, 640), (320, 568), (667, 375), (600, 320))
  (tab, window) = open_phone(width, height)
  tap_each(tab, ["Pencil", "Boat", at(2, "E6"), at(4, "D5")])
  for button in ["Pencil the opposite", "Ink the opposite"] {
    expect endings(tab) == ["Drop it", button]
    expect_warning_in_sight(tab, window)
    tap_each(tab, [button])
  }

  expect count_marks(tab) == (1, 0) and showing(tab, 2, "cross") == "E6"
}

test "a double click on Pencil the opposite doesn't press the ending that takes its place" {
  tab = open_tab("/")
  tab.press("p")
  for (hour, name) in [(2, "E6"), (4, "D5")] { tab.press_in(at(hour, name), "b") }
  tab.double_click("Pencil the opposite")
  expect count_marks(tab) == (0, 2) and endings(tab) == ["Drop it", "Ink the opposite"]
}

test "a long list of guesses hides neither the endings nor the square that you're on" {
  set_time_limit(120s)
  (width, height) = each((360, 640), (667, 375), (1024, 700))
  tab = open_tab("/")
  tab.press("p")
  for hour, boats in first_answer {
    for name in boats.words() { tab.press_in(at(hour, name), "b") }
  }

  window = resize_window(tab, width, height)
  tab.focus(at(3, "A1"))
  for _ in 0..5 {
    tab.press("down")
    expect is_in_sight(tab, css(":focus"), window) and lies_in(tab.bounding_box("Ink it"), window)
  }
}

test "the town is shown whole, or else left out" {
  set_time_limit(120s)
  (tab, picture) = (open_tab("/"), css(".town svg"))
  tab.resize(1366, 768)
  expect tab.is_visible(picture)
  solve_first_night(tab)
  for (width, height) in [
    (1366, 768), (1280, 720), (1920, 900), (390, 844), (667, 375), (932, 430),
  ] {
    tab.resize(width, height)
    if not tab.is_visible(picture) { continue }
    expect tab.bounding_box(picture).height <= tab.bounding_box(css(".town")).height
  }
}

test "the keys are listed, and don't work behind their dialog" {
  tab = open_tab("/")
  tab.click("Keys")
  expect tab.has_text(role(:dialog), "Switch between Cross and Boat")
  expect tab.has_text(role(:dialog), "Pencil: begin a supposition")
  expect tab.has_text(role(:dialog), "Pencil the opposite of the last of several")
  tab.press("h")
  tab.press("escape")
  expect not tab.is_visible(role(:dialog)) and tab.count(css(".target")) == 0
}

test "random clicks never break the page, before or after the fog lifts" {
  set_time_limit(120s)
  tab = open_tab("/")
  if each(false, true) { solve_first_night(tab) }
  tab.run_random_steps(40)
}
