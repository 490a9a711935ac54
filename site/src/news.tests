import test_tabs { BrowserTab, css }
import ./page_helpers { at, first_answer, is_readable, open_phone, paragraph, tap_each, window_of }

with test_tabs

fn first_boats(hours: Int) -> List<Text> {
  var targets = List<Text>()
  for hour in 0..hours {
    targets += first_answer[hour].words().list().map(it => at(hour, it))
  }

  targets
}

fn swipe_to_the_end(tab: BrowserTab) {
  top = tab.bounding_boxes(css("#notes p"))[0].y
  tab.finger_down(css("#notes"), 100.0, 160.0)
  tab.finger_move(css("#notes"), 100.0, 0.0)
  tab.finger_up()
  expect tab.bounding_boxes(css("#notes p"))[0].y < top
}

test "a warning that a guess brings is in sight, though the guesses were scrolled" {
  set_time_limit(120s)
  (tab, window) = (open_phone(667, 375), window_of(667, 375))
  tap_each(tab, ["Pencil", "Boat"])
  tap_each(tab, first_boats(3))
  swipe_to_the_end(tab)
  tap_each(tab, [at(4, "D5")])
  expect is_readable(tab, paragraph("the buoy at C5–D6 counted no boats"), window)
  expect is_readable(tab, paragraph("Pencil the opposite will mark a cross on D5 at 3 am"), window)
}

test "so is the warning after Pencil the opposite" {
  set_time_limit(120s)
  (tab, window) = (open_phone(667, 375), window_of(667, 375))
  tap_each(tab, ["Pencil", "Boat", at(0, "E1"), at(1, "E2"), at(5, "B3"), at(2, "E6"), at(4, "D5")])
  swipe_to_the_end(tab)
  tap_each(tab, ["Pencil the opposite"])
  expect is_readable(tab, paragraph("The boat on E6 at 1 am is stranded"), window)
}

test "so is the reason for a cleared square, each time that it's tapped" {
  set_time_limit(120s)
  (tab, window) = (open_phone(390, 664), window_of(390, 664))
  tap_each(tab, ["Pencil", "Boat"])
  tap_each(tab, first_boats(5))
  for _ in 0..2 {
    swipe_to_the_end(tab)
    tap_each(tab, [at(5, "C5")])
    expect is_readable(tab, paragraph("No boat could have reached C5 at 4 am"), window)
  }
}

test "a guess that brings nothing new leaves the list of guesses where it was" {
  set_time_limit(120s)
  tab = open_phone(667, 375)
  tap_each(tab, ["Pencil", "Boat"])
  tap_each(tab, first_boats(3))
  swipe_to_the_end(tab)
  list = tab.bounding_box(css(".guesses"))
  tap_each(tab, [at(3, "C2")])
  expect tab.count(css(".guesses li")) == 10 and tab.bounding_box(css(".guesses")).y == list.y
}
