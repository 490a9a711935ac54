import random
import test_tabs { BoundingBox, BrowserTab, css, open_tab, wait }
import ./page_helpers {
  at, first_answer, is_readable, open_phone, paragraph, resize_window, show_in_notes, showing,
  tap_each,
}

with test_tabs

fn first_boats(hours: Int) -> List<Text> {
  var targets = List<Text>()
  for hour in 0..hours {
    targets += first_answer[hour].words().list().map(it => at(hour, it))
  }

  targets
}

fn swipe_to_the_end(tab: BrowserTab) {
  top = tab.bounding_boxes(css("#notes p"))[0].y
  tab.finger_down(css("#notes"), 100.0, 160.0)
  tab.finger_move(css("#notes"), 100.0, 0.0)
  tab.finger_up()
  expect tab.bounding_boxes(css("#notes p"))[0].y < top
}

test "a warning that a guess brings is in sight, though the guesses were scrolled" {
  set_time_limit(120s)
  (tab, window) = open_phone(667, 375)
  tap_each(tab, ["Pencil", "Boat"])
  tap_each(tab, first_boats(3))
  swipe_to_the_end(tab)
  tap_each(tab, [at(4, "D5")])
  expect is_readable(tab, paragraph("the buoy at C5–D6 counted no boats"), window)
  expect is_readable(tab, paragraph("Pencil the opposite will mark a cross on D5 at 3 am"), window)
}

test "so is the warning after Pencil the opposite" {
  set_time_limit(120s)
  (tab, window) = open_phone(667, 375)
  tap_each(tab, ["Pencil", "Boat", at(0, "E1"), at(1, "E2"), at(5, "B3"), at(2, "E6"), at(4, "D5")])
  swipe_to_the_end(tab)
  tap_each(tab, ["Pencil the opposite"])
  expect is_readable(tab, paragraph("The boat on E6 at 1 am is stranded"), window)
}

test "so is the reason for a cleared square, each time that it's tapped" {
  set_time_limit(120s)
  (tab, window) = open_phone(390, 664)
  tap_each(tab, ["Pencil", "Boat"])
  tap_each(tab, first_boats(5))
  for _ in 0..2 {
    swipe_to_the_end(tab)
    tap_each(tab, [at(5, "C5")])
    expect is_readable(tab, paragraph("No boat could have reached C5 at 4 am"), window)
  }
}

test "a guess that brings nothing new leaves the list of guesses where it was" {
  set_time_limit(120s)
  (tab, _) = open_phone(667, 375)
  tap_each(tab, ["Pencil", "Boat"])
  tap_each(tab, first_boats(3))
  swipe_to_the_end(tab)
  list = tab.bounding_box(css(".guesses"))
  tap_each(tab, [at(3, "C2")])
  expect tab.count(css(".guesses li")) == 10 and tab.bounding_box(css(".guesses")).y == list.y
}

fn begins_in_sight(tab: BrowserTab, words: Str, window: BoundingBox) -> Bool {
  show_in_notes(tab, [BoundingBox { ..tab.bounding_box(paragraph(words)), height: 17.0 }], window)
}

fn paragraphs(tab: BrowserTab) -> List<Text> { tab.texts(css("#notes p")) }

// The guesses bring warnings of several kinds, in most orders.
const guessed: List<(Int, Text)> = [(2, "E6"), (4, "D5"), (0, "F4"), (0, "E3"), (5, "B3")]

test "however the notes and the page were scrolled, a new warning, hint or reason begins in sight" {
  set_time_limit(5m)
  (width, height) = each((320, 256), (444, 250), (360, 560), (667, 375), (1280, 300))
  (tab, window) = open_phone(width, height)
  var rng = random.new(width), warnings = 0
  tab.press("t")
  for turn in 0..24 {
    if turn == 10 { tap_each(tab, ["Pencil"]) }
    before = paragraphs(tab)
    tab.scroll_by(css("#notes"), 0.0, F64(rng.below(600) - 100))
    match rng.below(6) {
      0 | 1 => {
        tab.tap(at(rng.below(2), "A1"))
        expect begins_in_sight(tab, "There was no fog over A1", window)
      }
      2 if tab.is_enabled("Hint") => {
        tab.tap("Hint")
        expect begins_in_sight(tab, paragraphs(tab)[0], window)
      }
      else => {
        (hour, name) = guessed[rng.below(guessed.size)]
        if turn % 4 == 3 { tab.press("o") } else { tab.tap(at(hour, name)) }
        first = paragraphs(tab)[0]
        if tab.count(css(".troubled")) > 0 and first != before[0] {
          expect begins_in_sight(tab, first, window)
          warnings += 1
        }
      }
    }

    wait(600ms)
  }

  expect warnings > 0
}

test "in a wide, low window, the page waits for a drag to end before it scrolls to the warning" {
  tab = open_tab("/")
  window = resize_window(tab, 1280, 340)
  chart = tab.bounding_box(css("#chart-1"))
  tab.hover(at(1, "D2"))
  tab.pointer_down()
  tab.hover(at(1, "E2"))
  expect tab.count(css(".troubled")) == 1 and tab.bounding_box(css("#chart-1")) == chart
  tab.pointer_up()
  expect showing(tab, 1, "cross") == "D2 E2"
  expect is_readable(tab, paragraph("Undo a mark"), window)
}
