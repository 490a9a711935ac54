// Ways to work the page and to read it back, for the page tests.
import test_tabs { BoundingBox, BrowserTab, css, open_blank_tab, open_tab, wait }
import ./grid { everywhere, name_of }

// Opens the first night in a window that has room for everything, with a mouse.
pub fn open_laptop() -> BrowserTab {
  tab = open_tab("/")
  tab.resize(1366, 768)
  tab
}

pub fn open_touch_screen(night: Str = "haze-1") -> BrowserTab {
  tab = open_blank_tab()
  tab.add_touch_screen()
  tab.visit("/?night={night}")
  tab
}

// Returns the tab, and its window's box.
pub fn open_phone(width: Int, height: Int, night: Str = "haze-1") -> (BrowserTab, BoundingBox) {
  tab = open_touch_screen(night: night)
  window = resize_window(tab, width, height)
  tab.set_frame_rate(4)
  (tab, window)
}

// Returns the window's new box, for the questions about what's in sight.
pub fn resize_window(tab: BrowserTab, width: Int, height: Int) -> BoundingBox {
  tab.resize(width, height)
  BoundingBox { x: 0.0, y: 0.0, width: F64(width), height: F64(height) }
}

pub const storage_key = "boats-inside-the-fog"

pub fn saved_now(tab: BrowserTab) -> Text {
  tab.stored(:local, storage_key) else panic("nothing was saved")
}

// Names the squares on which something that matches the selector is drawn.
pub fn drawn(tab: BrowserTab, selector: Str) -> Text {
  everywhere.squares()
    .map(name_of)
    .filter(name => tab.count(css("{selector}[data-square={name}]")) > 0)
    .join(" ")
}

pub fn at(hour: Int, name: Str) -> Text { css("#chart-{hour} .square[data-square={name}]") }

// Names the squares of one chart that have this look.
pub fn showing(tab: BrowserTab, hour: Int, look: Str) -> Text {
  drawn(tab, "#chart-{hour} .square[data-look={look}]")
}

// Names the squares of one chart that the pencil has marked or cleared.
pub fn pencilled(tab: BrowserTab, hour: Int) -> Text { drawn(tab, "#chart-{hour} .square.pencil") }

// Counts the marks on all the charts, in ink and then in pencil.
pub fn count_marks(tab: BrowserTab) -> (Int, Int) {
  marks = ".square:is([data-look=cross], [data-look=boat], [data-look=stranded])"
  (tab.count(css("{marks}:not(.pencil)")), tab.count(css("{marks}.pencil")))
}

pub fn guesses(tab: BrowserTab) -> List<Text> { tab.texts(css(".guesses li")) }

// These are only offered during a supposition.
pub fn endings(tab: BrowserTab) -> List<Text> { tab.texts(css(".endings button")) }

pub fn click_all(tab: BrowserTab, hour: Int, squares: Str) {
  for name in squares.words() { tab.click(at(hour, name)) }
}

pub fn notes(tab: BrowserTab) -> Text { tab.texts(css(".notes [role=status] p")).join(" ") }

// The answer to the first night, hour by hour.
pub const first_answer: List<Text> = [
  "E1 D2 E3", "E2 D2 D3", "D2 C2 D4", "C2 B2 D5", "C3 B2 D4", "C3 B3 C4",
]

pub fn solve_first_night(tab: BrowserTab) {
  for hour, boats in first_answer {
    for name in boats.words() { tab.right_click(at(hour, name)) }
  }
}

// This buoy is on Mist 1.
pub const empty_buoy = "Buoy D4–E5 at midnight: 0 boats"

// Guesses at a boat on Mist 1, and strands it with a buoy's four crosses.
pub fn strand_a_boat(tab: BrowserTab) {
  tab.press("p")
  tab.press_in(at(2, "E5"), "b")
  tab.click(empty_buoy)
}

// Opens Mist 1, guesses at two boats, and strands the second with a buoy's four crosses.
pub fn strand_a_second_boat() -> BrowserTab {
  tab = open_tab("/?night=mist-1")
  for target in ["Pencil", "Boat", at(0, "C3"), at(2, "E5"), empty_buoy] { tab.click(target) }
  tab
}

// This is what Pencil the opposite leaves of that.
pub fn expect_boat_and_opposite(tab: BrowserTab) {
  expect count_marks(tab) == (0, 2) and guesses(tab) == ["A boat on C3 at 11 pm"]
  expect showing(tab, 2, "cross") == "E5" and endings(tab) == ["Drop it", "Ink it"]
}

// Whether the middle of something that's drawn lies in this square of a chart.
pub fn is_over(tab: BrowserTab, selector: Str, hour: Int, name: Str) -> Bool {
  (thing, square) = (tab.bounding_box(css(selector)), tab.bounding_box(at(hour, name)))
  square.x < thing.x + thing.width / 2.0 < square.x + square.width
    and square.y < thing.y + thing.height / 2.0 < square.y + square.height
}

pub fn lies_in(box: BoundingBox, frame: BoundingBox) -> Bool {
  frame.x <= box.x
    and box.x + box.width <= frame.x + frame.width
    and frame.y <= box.y
    and box.y + box.height <= frame.y + frame.height
}

// Whether all of every match is in the window, and clear of the notes at its foot or its side.
pub fn is_in_sight(tab: BrowserTab, target: Str, window: BoundingBox) -> Bool {
  notes = tab.bounding_box(css(".notes"))
  tab.bounding_boxes(target).all(box => lies_in(box, window) and not box.overlaps(notes))
}

pub fn tap_each(tab: BrowserTab, targets: [Text]) {
  for target in targets {
    tab.tap(target)
    wait(600ms)  // The next may be in the same place, where a quick tap is taken for a double one.
  }
}

// Whether all of each box can be seen in the notes, as they and the page are scrolled now. A box's
// top and foot may each be cut off by `slack`, since scrolling goes by whole pixels and lines of
// text don't.
pub fn show_in_notes(
  tab: BrowserTab,
  boxes: [BoundingBox],
  window: BoundingBox,
  slack: F64 = 1.0,
) -> Bool {
  frames = [window, tab.bounding_box(css(".notes")), tab.bounding_box(css("#notes"))]
  boxes
    .map(box => BoundingBox { ..box, y: box.y + slack, height: box.height - 2.0 * slack })
    .all(inner => frames.all(frame => lies_in(inner, frame)))
}

pub fn is_readable(tab: BrowserTab, target: Str, window: BoundingBox) -> Bool {
  show_in_notes(tab, [tab.bounding_box(target)], window)
}

// Whether these parts of the notes can all be read at once, with not a pixel cut off them or off
// the page that they're on.
pub fn are_wholly_readable(tab: BrowserTab, parts: [Text], window: BoundingBox) -> Bool {
  boxes = tab.bounding_boxes(css("#notes, #notes :is({parts.join(", ")})"))
  boxes.size == parts.size + 1 and show_in_notes(tab, boxes, window, slack: 0.0)
}

pub fn paragraph(words: Str) -> Text { css("#notes p", showing: words) }
