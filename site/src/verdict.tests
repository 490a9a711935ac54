import test_tabs { BrowserTab, css, open_tab }
import ./damage { bound, written }
import ./grid { name_of, only }
import ./logbook { Entry }
import ./night { all_nights, first_night }
import ./page_helpers {
  at, drawn, first_answer, is_in_sight, is_readable, notes, open_laptop, open_phone, showing,
  solve_first_night, storage_key, tap_each,
}
import ./setter { puzzle_for }
import ./sheet { Sheet }

with test_tabs

// Reads one boat's square off each of the six charts.
fn drawn_track(tab: BrowserTab, boat: Str) -> Text {
  List.filled_by(6, hour => drawn(tab, "#chart-{hour} .smuggler.{boat}")).join(" ")
}

test "the fog lifts on three tracks, which are drawn and listed" {
  tab = open_tab("/")
  expect tab.count(css(".chart .puff.thick")) == 53 and tab.count(css(".smuggler")) == 0
  solve_first_night(tab)
  expect tab.is_visible("The fog lifts") and tab.count(css(".puff.thick")) == 0
  expect tab.texts(css(".route"))
    == ["E1 → E2 → D2 → C2 → C3 → C3", "D2 → D2 → C2 → B2 → B2 → B3", "E3 → D3 → D4 → D5 → D4 → C4"]
  expect drawn_track(tab, "samphire") == "D2 D2 C2 B2 B2 B3"

  // By midnight each boat has sailed one leg. Nightjar's runs from the middle of E3 to that of D3.
  expect tab.count(css("#chart-1 .sailed")) == 3 and tab.count(css("#chart-5 .sailed")) == 15
  expect tab.attribute(css("#chart-1 .nightjar .sailed"), "d") == "M450 250L350 250"
  expect notes(tab).starts_with("You needed every one of the 7 reports.")
}

test "crosses alone solve a night, and then the boats are filled in" {
  tab = open_tab("/")
  for hour, boats in first_answer {
    for name in showing(tab, hour, "fog").words() {
      if not boats.contains(name) { tab.click(at(hour, name)) }
    }
  }

  expect tab.is_visible("The fog lifts") and showing(tab, 3, "boat") == "B2 C2 D5"
}

test "a solved night takes no more marks, stays solved, and leads on to the next" {
  tab = open_tab("/")
  solve_first_night(tab)
  tab.click(at(0, "E1"))
  tab.press("h")
  tab.reload()
  expect tab.is_visible("The fog lifts") and tab.is_disabled("Hint")
  tab.click("On to Haze, night 2")
  expect tab.address() == "/?night=haze-2" and tab.is_visible("Where to begin")
}

test "Start over brings the fog back, without asking" {
  tab = open_tab("/")
  solve_first_night(tab)
  tab.click("Start over")
  expect tab.count(css(".chart .puff.thick")) == 53 and tab.count(css(".smuggler")) == 0
}

test "a buoy shows the tracks that only it ruled out" {
  tab = open_tab("/")
  solve_first_night(tab)
  tab.click("Buoy C5–D6 at 3 am: 0 boats")
  expect notes(tab).contains("counted no boats. The tracks on the charts now put one boat there")
  expect drawn(tab, "#chart-4 .target") is "C5" | "D5"
  expect tab.name_of(css(".buoy[data-standing^=too]")) == "Buoy C5–D6 at 3 am: 0 boats"

  // The tracks that are listed are the ones that are drawn.
  expect tab.texts(css(".route")).map(it => it.replace(" → ", " "))
    == ["curlew", "samphire", "nightjar"].map(boat => drawn_track(tab, boat))

  tab.click("Back to the true tracks")
  expect tab.count(css(".target")) == 0 and drawn_track(tab, "nightjar") == "E3 D3 D4 D5 D4 C4"
}

test "a second buoy takes the first one's place, and a second click on it puts it away" {
  tab = open_laptop()
  solve_first_night(tab)
  expect tab.texts(css(".manifest li > :first-child"))
    == ["Curlew, with tobacco", "Samphire, with silk", "Nightjar, with gin"]
  true_tracks = tab.texts(css(".route"))
  expect true_tracks.map(it => it.first_bytes(2)) == ["E1", "D2", "E3"]

  tab.click("Buoy E2–F3 at 11 pm: 1 boat")
  expect notes(tab).starts_with("At 11 pm the buoy at E2–F3 counted one boat.")
  tab.click("Buoy C5–D6 at 3 am: 0 boats")
  expect notes(tab)
    == "At 3 am the buoy at C5–D6 counted no boats. The tracks on the charts now put one boat there, but fit the fog and every other report."
  expect tab.texts(css(".troubled h2")) == ["3 am"] and tab.texts(css(".route")) != true_tracks

  tab.click("Buoy C5–D6 at 3 am: 0 boats")
  expect tab.is_visible("The fog lifts") and tab.texts(css(".route")) == true_tracks
  expect drawn_track(tab, "nightjar") == "E3 D3 D4 D5 D4 C4" and tab.count(css(".troubled")) == 0
}

test "the last night to be solved leads on to no other" {
  set_time_limit(120s)
  tab = open_laptop()
  others = all_nights()[1..].map(night => written(night, Entry { was_solved: true }))
  tab.store(:local, storage_key, bound(others))
  solve_first_night(tab)
  expect notes(tab)
    .ends_with("That was the last night in the logbook. The harbor is quiet at last.")
  expect tab.count(css("#notes :is(a, button)")) == 0
}

fn heading(words: Str) -> Text { css("#notes h2", text: words) }

fn scroll_to_top(tab: BrowserTab) { tab.scroll_by(css("h1"), 0.0, -5000.0) }

test "on an upright phone, a solved night's words are in sight with the chart" {
  set_time_limit(4m)
  (width, height) = each((390, 844), (360, 560))
  (tab, window) = open_phone(width, height)
  tab.tap("Boat")
  for hour, boats in reverse first_answer {
    if hour == 0 { scroll_to_top(tab) }
    tap_each(tab, boats.words().list().map(name => at(hour, name)))
  }

  expect is_readable(tab, heading("The fog lifts"), window)
  scroll_to_top(tab)
  tap_each(tab, ["Buoy E2–F3 at 11 pm: 1 boat"])
  expect is_in_sight(tab, css("#chart-0"), window) and showing(tab, 0, "boat") != "E1 D2 E3"
  expect is_readable(tab, heading("If that buoy had been silent"), window)
  expect is_readable(tab, "Back to the true tracks", window)
  tab.tap("Back to the true tracks")
  expect showing(tab, 0, "boat") == "E1 D2 E3"
}

// Saves the first night with every boat marked, and one too many at this hour. Returns that square.
fn save_one_mark_short(tab: BrowserTab, hour: Int) -> Text {
  puzzle = puzzle_for(first_night)
  extra = puzzle.evidence.fog[hour].minus(puzzle.answer.boats_at(hour)).squares()[0]
  var marks = Sheet.of(puzzle.answer)
  marks.write(hour, only(extra), :boat)
  tab.store(:local, storage_key, bound([written(first_night, Entry { marks })]))
  at(hour, name_of(extra))
}

test "whichever chart solves a night, and whichever buoy is tapped then, the words are in sight" {
  set_time_limit(5m)
  (width, height) = each((390, 844), (320, 568), (820, 1100), (667, 375), (320, 256), (1280, 300))
  (tab, window) = open_phone(width, height)
  tab.press("t")
  for hour in 0..6 {
    tap_each(tab, [save_one_mark_short(tab, hour)])
    expect is_readable(tab, heading("The fog lifts"), window)
  }

  for report in puzzle_for(first_night).evidence.reports {
    buoy = css("#chart-{report.hour} .buoy[aria-label*='{report.buoy.name()}']")
    tap_each(tab, [buoy])
    expect is_readable(tab, heading("If that buoy had been silent"), window)

    // The lowest windows have no room for all of a chart beside the words.
    if width < 1120 {
      expect is_in_sight(tab, if height > 256 { css("#chart-{report.hour}") } else { buoy }, window)
      expect is_readable(tab, "Back to the true tracks", window)
    }

    tab.scroll_by(css("#notes li:first-child"), 0.0, 500.0)
  }
}

test "a buoy's words and their button are in sight below a long notice of damage" {
  (tab, window) = open_phone(360, 560)
  solved = written(first_night, Entry { marks: Sheet.of(puzzle_for(first_night).answer) })
  whole = bound([solved] + all_nights()[1..].map(it => `"` + it.slug() + `":7`))
  tab.store(:local, storage_key, whole[..whole.size - 1])
  tab.tap("Buoy E2–F3 at 11 pm: 1 boat")
  expect notes(tab).starts_with("The logbook was damaged. Haze 2, Haze 3,")
  expect is_readable(tab, heading("If that buoy had been silent"), window)
  expect is_readable(tab, "Back to the true tracks", window)
}
