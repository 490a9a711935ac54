// These play in small and odd windows, where the notes and the charts compete for room. Scrolling
// to new words is in news.tests, and to a solved night's in verdict.tests.
import random
import test_tabs { BoundingBox, BrowserTab, css, open_tab }
import ./grid { name_of }
import ./night { Night, first_night }
import ./page_helpers {
  are_wholly_readable, at, count_marks, drawn, endings, first_answer, is_in_sight, is_readable,
  lies_in, open_laptop, open_phone, open_touch_screen, paragraph, resize_window, show_in_notes,
  showing, solve_first_night, tap_each,
}
import ./setter { puzzle_for }

with test_tabs

test "the charts fit a phone, a tablet and a laptop, with squares that a finger can hit" {
  tab = open_tab("/")
  for (width, height, across) in [(360, 700, 2), (820, 1100, 3), (1280, 720, 6)] {
    tab.resize(width, height)
    charts = tab.bounding_boxes(css(".chart"))
    hint = tab.bounding_box("Hint")
    expect not tab.overflows_horizontally(css("html"))
    expect charts.count(box => box.y == charts[0].y) == across
    expect tab.bounding_box(at(0, "A1")).width >= 24.0
    expect hint.y + hint.height <= F64(height)
  }
}

test "the tools fit on one line, or on two down the side of a phone" {
  set_time_limit(120s)
  tab = if each(false, true) { open_touch_screen() } else { open_tab("/") }
  for width in [360, 390, 448, 512, 704, 1120, 1280, 1366, 1600] {
    tab.resize(width, 800)
    expect tab.bounding_box(css(".toolbar")).height < 50.0
  }

  tab.resize(667, 375)
  expect tab.bounding_box("Undo").y == tab.bounding_box("Hint").y
}

test "on an ordinary phone on its side, the notes go down the right" {
  (tab, window) = open_phone(667, 375)
  notes = tab.bounding_box(css(".notes"))
  expect notes.height == window.height and notes.x > window.width / 2.0
  expect notes.x + notes.width == window.width
}

test "the notes go down the right only in a low window that's neither narrow nor wide" {
  tab = open_laptop()
  for (width, height) in [(440, 300), (800, 511), (1119, 400)] {
    tab.resize(width, height)
    notes = tab.bounding_box(css(".notes"))
    expect notes.y == 0.0 and notes.height == F64(height)
    expect notes.x > F64(width) / 3.0 and (notes.x + notes.width - F64(width)).abs() < 0.1
  }

  for (width, height) in [(439, 300), (800, 512), (1120, 400)] {
    tab.resize(width, height)
    notes = tab.bounding_box(css(".notes"))
    expect notes.x <= tab.bounding_box(css(".charts")).x and notes.y > 0.0
  }

  charts = tab.bounding_boxes(css(".chart"))
  expect charts.count(box => box.y == charts[0].y) == 6
}

test "the town is shown whole, or else left out" {
  set_time_limit(120s)
  (tab, picture) = (open_tab("/"), css(".town svg"))
  tab.resize(1366, 768)
  expect tab.is_visible(picture)
  solve_first_night(tab)
  for (width, height) in [
    (1366, 768), (1280, 720), (1920, 900), (390, 844), (667, 375), (932, 430),
  ] {
    tab.resize(width, height)
    if not tab.is_visible(picture) { continue }
    expect tab.bounding_box(picture).height <= tab.bounding_box(css(".town")).height
  }
}

test "on a phone in split screen, the squares on the right of a chart take their marks" {
  set_time_limit(120s)
  (tab, window) = open_phone(412, 380)
  tap_each(tab, [at(1, "C2"), "Boat"])
  tab.scroll_by(css("#chart-0 h2"), 0.0, tab.bounding_box(css("#chart-0")).y)
  expect is_in_sight(tab, at(0, "E1"), window)
  tap_each(tab, [at(1, "E2"), at(0, "E1")])
  expect showing(tab, 1, "cross") == "C2"
  expect showing(tab, 1, "boat") == "E2" and showing(tab, 0, "boat") == "E1"
}

// A test can't set the browser's font. The page is laid out in rems, so 667 by 375 with a font of
// 24 pixels is the same as 444 by 250 with the usual 16.
test "in a small, wide window, each foggy square and buoy takes a tap, and so do the buttons" {
  set_time_limit(5m)
  (width, height) = each((412, 380), (390, 350), (360, 320), (480, 320), (320, 256), (444, 250))
  (tab, _) = open_phone(width, height)
  evidence = puzzle_for(first_night).evidence
  for hour, bank in evidence.fog {
    for square in bank.squares() { expect_to_reach(tab, at(hour, name_of(square))) }
  }

  for report in evidence.reports {
    expect_to_reach(tab, css("#chart-{report.hour} .buoy[aria-label*='{report.buoy.name()}']"))
  }

  tap_each(tab, ["Hint", "Mark it", "Pencil", at(0, "F2")])
  expect count_marks(tab) == (3, 1)
  tap_each(tab, ["Drop it"])
  expect count_marks(tab) == (3, 0) and endings(tab) == []
}

// A finger's step fails if anything else is in the way. The touch is canceled, to leave no mark.
fn expect_to_reach(tab: BrowserTab, target: Str) {
  tab.finger_down(target, 6.0, 6.0)
  tab.cancel_touch()
  expect not tab.bounding_box(target).overlaps(tab.bounding_box(css(".notes")))
}

// Returns the smallest window, those on either side of where the layout changes, and some at
// random.
fn some_windows(seed: Int) -> List<(Int, Int)> {
  var rng = random.new(seed)
  var windows: List<(Int, Int)> = [
    (320, 256), (439, 256), (440, 256), (440, 439), (440, 440), (575, 511), (575, 512),
    (1119, 256), (1120, 256),
  ]
  for widest in [440, 440, 440, 600, 600, 600, 1200, 2000] {
    windows.push((320 + rng.below(widest - 320), 256 + rng.below(400)))
  }

  windows
}

test "in any window, every square can be brought into sight, and the notes hide no button" {
  set_time_limit(5m)
  (seed, state) = each((1, "ink"), (2, "pencil"), (3, "hint"), (4, "solved"))
  tab = if seed % 2 == 0 { open_phone(1280, 800).0 } else { open_tab("/") }
  match state {
    "pencil" => for target in ["Pencil", "Boat", at(2, "E6"), at(4, "D5")] { tab.click(target) }
    "hint" => tab.click("Hint")
    "solved" => solve_first_night(tab)
    else => tab.click(at(1, "D2"))
  }

  for (width, height) in some_windows(seed) {
    expect_nothing_covered(tab, resize_window(tab, width, height))
  }
}

fn expect_nothing_covered(tab: BrowserTab, window: BoundingBox) {
  notes = tab.bounding_box(css(".notes"))
  expect not tab.overflows_horizontally(css("html"))

  // The page only scrolls up and down, so what's in line with notes at the side would stay under.
  if notes.x > window.width / 4.0 {
    rest = tab.bounding_boxes(css(".chart, .map, .masthead :is(button, a), .controls > *, .guide"))
    expect rest.all(box => box.x + box.width <= notes.x)
  }

  for corner in [at(0, "F1"), at(5, "A6"), at(5, "F6"), at(0, "A1")] {
    tab.focus(corner)
    expect is_in_sight(tab, corner, window)
  }

  bars = tab.bounding_boxes(css(".toolbar button, .endings button"))
  (moved, words) = (tab.bounding_box(css(".notes")), tab.bounding_box(css("#notes")))
  expect bars.all(box => lies_in(box, moved) and not box.overlaps(words))
  expect lies_in(words, moved) and words.height >= 36.0

  // In a wider window the notes are below the charts, and scroll with the page.
  expect window.width >= 1120.0 or lies_in(moved, window)
}

test "in a narrow window, the arrow keys bring a square out from behind the notes" {
  tab = open_tab("/")
  window = resize_window(tab, 1024, 700)
  tab.focus(at(3, "A1"))
  for _ in 0..5 {
    tab.press("down")
    expect is_in_sight(tab, css(":focus"), window)
  }
}

test "the notes never hide what a key or a hint has led to, even at their tallest" {
  set_time_limit(4m)
  (width, height) = each((360, 640), (390, 844), (640, 400), (1024, 700))

  // The eighth hint of this night is the longest that hints alone lead to.
  tab = open_tab("/?night=murk-28")
  window = resize_window(tab, width, height)
  for _ in 0..14 { tab.press("h") }
  tab.focus(at(0, "A1"))
  tab.press("h")
  expect drawn(tab, "#chart-3 .target") == "E3 F3 E4 F4"
    and is_in_sight(tab, css(".target"), window)

  for hour in [0, 3, 5] {
    tab.focus(at(hour, "A1"))
    for _ in 0..5 {
      tab.press("down")
      expect is_in_sight(tab, css(":focus"), window)
    }
  }

  // From the first square, Tab stops at every buoy.
  tab.focus(at(0, "A1"))
  for _ in 0..tab.count(css(".buoy")) {
    tab.press("tab")
    expect is_in_sight(tab, css(":focus"), window)
  }
}

test "on a phone, a hint brings its chart out from behind the notes" {
  tab = open_tab("/")
  tab.resize(360, 600)
  tab.click("Hint")
  tab.click("Mark it")
  tab.click(at(5, "A3"))
  tab.click("Hint")
  (target, notes) = (tab.bounding_boxes(css(".target"))[0], tab.bounding_box(css(".notes")))
  expect target.y >= 0.0 and not target.overlaps(notes)
}

// The hint's whole chart, the notes, and the hint's last line and button have to be in the window
// together.
fn expect_hint_in_sight(tab: BrowserTab, window: BoundingBox) {
  expect is_in_sight(tab, css(".chart:has(.target)"), window)
  expect lies_in(tab.bounding_box(css(".notes")), window)
  expect are_wholly_readable(tab, [":is(strong, .trouble)", "button"], window)
}

test "on a phone on its side, a hint doesn't hide its own squares" {
  set_time_limit(120s)
  tab = open_tab("/?night=murk-7")
  window = resize_window(tab, 844, 390)
  for _ in 0..30 { tab.press("h") }
  tab.click("Hint")
  expect drawn(tab, "#chart-2 .target") == "C1 C2 D5"
  expect_hint_in_sight(tab, window)
}

test "on any phone, either way up, every hint of a night is in sight with its whole chart" {
  set_time_limit(6m)
  (width, height) = each((360, 560), (390, 664), (844, 390), (667, 375), (600, 320), (932, 430))
  (tab, window) = open_phone(width, height, night: "murk-28")
  expect not tab.overflows_horizontally(css("html")) and tab.bounding_box(at(0, "A1")).width >= 24.0

  // The first hint is about this wrong cross.
  boat = puzzle_for(Night { weather: :murk, number: 28 }).answer.fleets[5][0]
  tab.click(at(5, name_of(boat)))
  var hints = 0
  while tab.is_enabled("Hint") {
    // The player may have scrolled to either end of the page.
    tab.focus(if hints % 2 == 0 { "Murk, night 28" } else { "Hour" })
    tab.click("Hint")
    expect_hint_in_sight(tab, window)
    tab.click(css("#notes button"))
    hints += 1
  }

  expect tab.is_visible("The fog lifts")
}

test "a hint stays in sight when the phone is turned on its side" {
  set_time_limit(120s)
  tab = open_tab("/?night=murk-7")
  tab.resize(390, 844)
  for _ in 0..31 { tab.press("h") }
  expect_hint_in_sight(tab, resize_window(tab, 844, 390))
}

test "a long hint's conclusion and Mark it stay in sight while its reasons scroll" {
  set_time_limit(4m)
  (width, height) = each((390, 664), (360, 560), (320, 568), (412, 380), (320, 256))
  (tab, window) = open_phone(width, height, night: "murk-28")
  for _ in 0..14 { tab.press("h") }
  tab.tap("Hint")

  // The lowest windows have no room for all of the chart.
  expect is_in_sight(tab, css(if height > 500 { "#chart-3" } else { "#chart-3 .target" }), window)
  expect is_readable(tab, paragraph("So cross out E3, F3, E4 and F4 at 2 am"), window)
  expect is_readable(tab, "Mark it", window)

  tab.scroll_by(css(".details"), 0.0, 500.0)
  (last, reasons) =
    (tab.bounding_box(css(".details p:last-child")), tab.bounding_box(css(".details")))
  last_line = BoundingBox { ..last, y: last.y + last.height - 17.0, height: 17.0 }
  expect last.y + last.height <= reasons.y + reasons.height + 1.0
  expect show_in_notes(tab, [last_line], window) and is_readable(tab, "Mark it", window)
}

test "on a phone, a supposition is made by touch, with its warning and its endings in sight" {
  set_time_limit(120s)
  (width, height) = each((390, 844), (360, 640), (667, 375), (600, 320))
  (tab, window) = open_phone(width, height)
  tab.tap("Pencil")
  tab.tap(at(1, "D2"))
  expect tab.count(css(".endings button")) == 2 and not tab.overflows_horizontally(css("html"))
  expect tab.bounding_boxes(css(".endings button")).all(box => lies_in(box, window))
  expect are_wholly_readable(tab, ["strong"], window)
  expect height < 375 or are_wholly_readable(tab, [".guesses"], window)

  tab.tap("Ink the opposite")
  expect showing(tab, 1, "boat") == "D2" and tab.count(css(".square.pencil")) == 0
}

// The buttons, the warning and what follows from it can all be seen without scrolling.
fn expect_warning_in_sight(tab: BrowserTab, window: BoundingBox) {
  bar = tab.bounding_box(css(".endings"))
  expect lies_in(bar, window)
  expect tab.bounding_boxes(css(".endings button")).all(box => lies_in(box, bar))
  expect are_wholly_readable(tab, [".trouble p", "strong"], window)
  expect not tab.overflows_horizontally(css("html"))
}

test "on a phone, a guess inside a guess is turned by touch, with each button in sight" {
  set_time_limit(120s)
  (width, height) = each((390, 844), (360, 640), (320, 568), (667, 375), (600, 320))
  (tab, window) = open_phone(width, height)
  tap_each(tab, ["Pencil", "Boat", at(2, "E6"), at(4, "D5")])
  for button in ["Pencil the opposite", "Ink the opposite"] {
    expect endings(tab) == ["Drop it", button]
    expect_warning_in_sight(tab, window)
    tap_each(tab, [button])
  }

  expect count_marks(tab) == (1, 0) and showing(tab, 2, "cross") == "E6"
}

test "a long list of guesses hides neither the endings nor the square that you're on" {
  set_time_limit(120s)
  (width, height) = each((360, 640), (667, 375), (1024, 700))
  tab = open_tab("/")
  tab.press("p")
  for hour, boats in first_answer {
    for name in boats.words() { tab.press_in(at(hour, name), "b") }
  }

  window = resize_window(tab, width, height)
  tab.focus(at(3, "A1"))
  for _ in 0..5 {
    tab.press("down")
    expect is_in_sight(tab, css(":focus"), window) and lies_in(tab.bounding_box("Ink it"), window)
  }
}
