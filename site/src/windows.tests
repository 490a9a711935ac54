// These play in small and odd windows, where the notes and the charts compete for room.
import random
import test_tabs { BoundingBox, BrowserTab, css, open_tab }
import ./grid { name_of }
import ./night { first_night }
import ./page_helpers {
  at, count_marks, endings, is_in_sight, lies_in, open_laptop, open_phone, resize_window, showing,
  solve_first_night, tap_each,
}
import ./setter { puzzle_for }

with test_tabs

test "on a phone in split screen, the squares on the right of a chart take their marks" {
  set_time_limit(120s)
  (tab, window) = open_phone(412, 380)
  tap_each(tab, [at(1, "C2"), "Boat"])
  tab.scroll_by(css("#chart-0 h2"), 0.0, tab.bounding_box(css("#chart-0")).y)
  expect is_in_sight(tab, at(0, "E1"), window)
  tap_each(tab, [at(1, "E2"), at(0, "E1")])
  expect showing(tab, 1, "cross") == "C2"
  expect showing(tab, 1, "boat") == "E2" and showing(tab, 0, "boat") == "E1"
}

// A test can't set the browser's font. The page is laid out in rems, so 667 by 375 with a font of
// 24 pixels is the same as 444 by 250 with the usual 16.
test "in a small, wide window, each foggy square and buoy takes a tap, and so do the buttons" {
  set_time_limit(5m)
  (width, height) = each((412, 380), (390, 350), (360, 320), (480, 320), (320, 256), (444, 250))
  (tab, _) = open_phone(width, height)
  evidence = puzzle_for(first_night).evidence
  for hour, bank in evidence.fog {
    for square in bank.squares() { expect_to_reach(tab, at(hour, name_of(square))) }
  }

  for report in evidence.reports {
    expect_to_reach(tab, css("#chart-{report.hour} .buoy[aria-label*='{report.buoy.name()}']"))
  }

  tap_each(tab, ["Hint", "Mark it", "Pencil", at(0, "F2")])
  expect count_marks(tab) == (3, 1)
  tap_each(tab, ["Drop it"])
  expect count_marks(tab) == (3, 0) and endings(tab) == []
}

// A finger's step fails if anything else is in the way. The touch is canceled, to leave no mark.
fn expect_to_reach(tab: BrowserTab, target: Str) {
  tab.finger_down(target, 6.0, 6.0)
  tab.cancel_touch()
  expect not tab.bounding_box(target).overlaps(tab.bounding_box(css(".notes")))
}

test "on an ordinary phone on its side, the notes go down the right" {
  (tab, window) = open_phone(667, 375)
  notes = tab.bounding_box(css(".notes"))
  expect notes.height == window.height and notes.x > window.width / 2.0
  expect notes.x + notes.width == window.width
}

test "the notes go down the right only in a low window that's neither narrow nor wide" {
  tab = open_laptop()
  for (width, height) in [(440, 300), (800, 511), (1119, 400)] {
    tab.resize(width, height)
    notes = tab.bounding_box(css(".notes"))
    expect notes.y == 0.0 and notes.height == F64(height)
    expect notes.x > F64(width) / 3.0 and (notes.x + notes.width - F64(width)).abs() < 0.1
  }

  for (width, height) in [(439, 300), (800, 512), (1120, 400)] {
    tab.resize(width, height)
    notes = tab.bounding_box(css(".notes"))
    expect notes.x <= tab.bounding_box(css(".charts")).x and notes.y > 0.0
  }

  charts = tab.bounding_boxes(css(".chart"))
  expect charts.count(box => box.y == charts[0].y) == 6
}

// Returns the smallest window, those on either side of where the layout changes, and some at
// random.
fn some_windows(seed: Int) -> List<(Int, Int)> {
  var rng = random.new(seed)
  var windows: List<(Int, Int)> = [
    (320, 256), (439, 256), (440, 256), (440, 439), (440, 440), (575, 511), (575, 512),
    (1119, 256), (1120, 256),
  ]
  for widest in [440, 440, 440, 600, 600, 600, 1200, 2000] {
    windows.push((320 + rng.below(widest - 320), 256 + rng.below(400)))
  }

  windows
}

test "in any window, every square can be brought into sight, and the notes hide no button" {
  set_time_limit(5m)
  (seed, state) = each((1, "ink"), (2, "pencil"), (3, "hint"), (4, "solved"))
  tab = if seed % 2 == 0 { open_phone(1280, 800).0 } else { open_tab("/") }
  match state {
    "pencil" => for target in ["Pencil", "Boat", at(2, "E6"), at(4, "D5")] { tab.click(target) }
    "hint" => tab.click("Hint")
    "solved" => solve_first_night(tab)
    else => tab.click(at(1, "D2"))
  }

  for (width, height) in some_windows(seed) {
    expect_nothing_covered(tab, resize_window(tab, width, height))
  }
}

fn expect_nothing_covered(tab: BrowserTab, window: BoundingBox) {
  notes = tab.bounding_box(css(".notes"))
  expect not tab.overflows_horizontally(css("html"))

  // The page only scrolls up and down, so what's in line with notes at the side would stay under.
  if notes.x > window.width / 4.0 {
    rest = tab.bounding_boxes(css(".chart, .map, .masthead :is(button, a), .controls > *, .guide"))
    expect rest.all(box => box.x + box.width <= notes.x)
  }

  for corner in [at(0, "F1"), at(5, "A6"), at(5, "F6"), at(0, "A1")] {
    tab.focus(corner)
    expect is_in_sight(tab, corner, window)
  }

  bars = tab.bounding_boxes(css(".toolbar button, .endings button"))
  (moved, words) = (tab.bounding_box(css(".notes")), tab.bounding_box(css("#notes")))
  expect bars.all(box => lies_in(box, moved) and not box.overlaps(words))
  expect lies_in(words, moved) and words.height >= 36.0

  // In a wider window the notes are below the charts, and scroll with the page.
  expect window.width >= 1120.0 or lies_in(moved, window)
}
