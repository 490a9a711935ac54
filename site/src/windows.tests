// These play in small and odd windows, where the notes and the charts compete for room.
import test_tabs { BrowserTab, css }
import ./grid { name_of }
import ./night { first_night }
import ./page_helpers {
  at, count_marks, endings, is_in_sight, open_phone, showing, tap_each, window_of,
}
import ./setter { puzzle_for }

with test_tabs

test "on a phone in split screen, the squares on the right of a chart take their marks" {
  set_time_limit(120s)
  tab = open_phone(412, 380)
  tap_each(tab, [at(1, "C2"), "Boat"])
  tab.scroll_by(css("#chart-0 h2"), 0.0, tab.bounding_box(css("#chart-0")).y)
  expect is_in_sight(tab, at(0, "E1"), window_of(412, 380))
  tap_each(tab, [at(1, "E2"), at(0, "E1")])
  expect showing(tab, 1, "cross") == "C2"
  expect showing(tab, 1, "boat") == "E2" and showing(tab, 0, "boat") == "E1"
}

// A test can't set the browser's font. The page is laid out in rems, so 667 by 375 with a font of
// 24 pixels is the same as 444 by 250 with the usual 16.
test "in a small, wide window, each foggy square and buoy takes a tap, and so do the buttons" {
  set_time_limit(5m)
  (width, height) = each((412, 380), (390, 350), (360, 320), (480, 320), (320, 256), (444, 250))
  (tab, evidence) = (open_phone(width, height), puzzle_for(first_night).evidence)
  for hour, bank in evidence.fog {
    for square in bank.squares() { expect_to_reach(tab, at(hour, name_of(square))) }
  }

  for report in evidence.reports {
    expect_to_reach(tab, css("#chart-{report.hour} .buoy[aria-label*='{report.buoy.name()}']"))
  }

  tap_each(tab, ["Hint", "Mark it", "Pencil", at(0, "F4")])
  expect count_marks(tab) == (3, 1)
  tap_each(tab, ["Drop it"])
  expect count_marks(tab) == (3, 0) and endings(tab) == []
}

// A finger's step fails if anything else is in the way. The touch is canceled, to leave no mark.
fn expect_to_reach(tab: BrowserTab, target: Str) {
  tab.finger_down(target, 6.0, 6.0)
  tab.cancel_touch()
  expect not tab.bounding_box(target).overlaps(tab.bounding_box(css(".notes")))
}

test "on an ordinary phone on its side, the notes go down the right" {
  notes = open_phone(667, 375).bounding_box(css(".notes"))
  expect notes.height == 375.0 and notes.x > 333.0 and notes.x + notes.width == 667.0
}
