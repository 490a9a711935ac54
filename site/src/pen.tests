import random
import test_tabs { BrowserTab, css, open_tab }
import ./page_helpers { at, count_marks, drawn, guesses, open_laptop, open_touch_screen, showing }

with test_tabs

// Presses on the first square and moves over the others, without letting go.
fn draw_through(tab: BrowserTab, hour: Int, squares: Str) {
  for index, name in squares.words().list() {
    tab.hover(at(hour, name))
    if index == 0 { tab.pointer_down() }
  }
}

test "a drag crosses out the fog that it passes over, as one step, and spares a boat" {
  tab = open_tab("/")
  tab.right_click(at(4, "C4"))
  draw_through(tab, 4, "A4 B4 C4 C5 B5")
  tab.pointer_up()
  expect showing(tab, 4, "cross") == "B4 B5 C5" and showing(tab, 4, "boat") == "C4"
  tab.click("Undo")
  expect showing(tab, 4, "cross") == "" and showing(tab, 4, "boat") == "C4"
}

test "a drag that comes back keeps its first cross, and one from a cross rubs out" {
  tab = open_tab("/")
  draw_through(tab, 4, "B5 C5 D5 C5 B5")
  tab.pointer_up()
  expect showing(tab, 4, "cross") == "B5 C5 D5"
  draw_through(tab, 4, "C5 B5 B4")
  tab.pointer_up()
  expect showing(tab, 4, "cross") == "D5"
}

test "a drag stays on its own chart, and is over when it's let go somewhere else" {
  tab = open_tab("/")
  draw_through(tab, 4, "B5 C5")
  tab.hover(at(5, "A4"))
  tab.hover("Keys")
  tab.pointer_up()
  tab.hover(at(4, "C4"))

  // D5 is on the way to the next chart.
  expect showing(tab, 4, "cross") == "B5 C5 D5" and showing(tab, 5, "cross") == ""
}

test "Undo in the middle of a drag ends the drag" {
  tab = open_tab("/")
  draw_through(tab, 4, "B5 C5")
  tab.press("ctrl+z")
  tab.hover(at(4, "D5"))
  tab.pointer_up()
  expect showing(tab, 4, "cross") == ""
}

test "a tap marks a square once" {
  tab = open_touch_screen()
  tab.tap(at(4, "B5"))
  expect showing(tab, 4, "cross") == "B5"
}

test "pointing at a square shows its reach an hour before and after" {
  tab = open_tab("/")
  tab.hover(at(1, "D4"))
  expect drawn(tab, "#chart-0 .in-reach") == "D3 D4 E4"
    and drawn(tab, "#chart-2 .in-reach") == "D4 D5"
  expect tab.count(css(".in-reach")) == 5
  tab.hover(css("h1"))
  expect tab.count(css(".in-reach")) == 0
}

test "the keyboard moves across the charts and marks them" {
  tab = open_tab("/")
  tab.focus(at(0, "F4"))
  for key in ["x", "right"] { tab.press(key) }
  expect showing(tab, 0, "cross") == "F4" and tab.is_focused(at(1, "A4"))

  for key in ["right", "right", "right", "up", "b", "pagedown", "down", "t", "enter"] {
    tab.press(key)
  }

  expect showing(tab, 1, "boat") == "D3" and showing(tab, 2, "boat") == "D4"
  expect tab.count(css(".square[tabindex='0']")) == 1
}

test "the arrows stop at the ends of the night and the edges of a chart" {
  tab = open_tab("/")
  for (hour, name, key) in [
    (0, "A1", "left"), (2, "C1", "up"), (2, "C6", "down"), (5, "F6", "right"),
  ] {
    tab.press_in(at(hour, name), key)
    expect tab.is_focused(at(hour, name))
  }
}

test "Page Up goes back an hour as far as the first, and a capital X crosses out" {
  tab = open_laptop()
  tab.focus(at(1, "D4"))
  for _ in 0..2 {
    tab.press("pageup")
    expect tab.is_focused(at(0, "D4"))
  }

  tab.press("shift+x")
  expect showing(tab, 0, "cross") == "D4" and count_marks(tab) == (1, 0)
}

test "H asks for a hint, and then marks it" {
  tab = open_tab("/")
  tab.press("h")
  expect drawn(tab, ".target") == "D2 E2 D3"
  tab.press("h")
  tab.press("ctrl+z")
  expect showing(tab, 1, "boat") == ""
  tab.press("ctrl+shift+z")
  expect showing(tab, 1, "boat") == "D2 E2 D3"
}

test "holding a key down marks a square once, and doesn't make it flicker" {
  tab = open_tab("/")
  tab.focus(at(0, "F4"))
  tab.key_down("x")
  tab.key_repeat("x")
  tab.key_up("x")
  expect showing(tab, 0, "cross") == "F4"
}

test "holding T switches the tool once" {
  tab = open_tab("/")
  tab.key_down("t")
  tab.key_repeat("t")
  tab.key_up("t")
  expect tab.attribute("Boat", "aria-pressed") == "true"
}

test "only Undo, Redo and the keys that move do more when they're held" {
  key = each("x", "b", "t", "h", "p")
  had_hint = each(false, true)
  tab = open_tab("/")
  tab.click("Pause")
  tab.focus(at(0, "F4"))
  if had_hint { tab.press("h") }
  tab.key_down(key)
  pressed = tab.screen()
  tab.key_repeat(key)
  expect tab.screen() == pressed
}

test "a drag doesn't go on into another night" {
  tab = open_tab("/?night=haze-2")
  tab.click("Haze, night 2")
  tab.click("Haze, night 1, not begun")
  draw_through(tab, 0, "D2 E2")
  tab.back()
  tab.hover(at(0, "D3"))
  tab.pointer_up()
  expect showing(tab, 0, "cross") == ""
}

type Interruption = going_back | another_tab | key

test "a drag ends when anything else changes the sheet under it" {
  set_time_limit(120s)
  tab = open_tab("/?night=haze-2")
  tab.click("Haze, night 2")
  tab.click("Haze, night 1, not begun")
  draw_through(tab, 0, each("D2", "D2 E2"))
  match each(Interruption.all) {
    :going_back => tab.back()
    :another_tab => open_tab("/?night=haze-1").click(at(4, "B5"))
    :key => tab.press("b")
  }

  tab.hover(at(0, "D3"))
  tab.pointer_up()
  expect tab.attribute(at(0, "D3"), "data-look") == "fog"
}

test "a flick crosses out the squares that it jumps, as one step, and spares a boat" {
  tab = open_tab("/")
  draw_through(tab, 5, "A4 D4")
  tab.pointer_up()
  expect showing(tab, 5, "cross") == "A4 B4 C4 D4"
  tab.click("Undo")
  expect showing(tab, 5, "cross") == "" and tab.is_disabled("Undo")

  tab.right_click(at(5, "C4"))
  draw_through(tab, 5, "A4 D4")
  tab.pointer_up()
  expect showing(tab, 5, "cross") == "A4 B4 D4" and showing(tab, 5, "boat") == "C4"
}

// Drags along a straight line on the last chart, in equal moves. Its ends are measured in squares.
fn drag_line(tab: BrowserTab, from: (F64, F64), to: (F64, F64), moves: Int) {
  chart = css("#chart-5 .squares")
  unit = tab.bounding_box(chart).width / 6.0
  for move in 0..=moves {
    share = F64(move) / F64(moves)
    (x, y) = (from.0 + (to.0 - from.0) * share, from.1 + (to.1 - from.1) * share)
    tab.point_at(chart, x * unit, y * unit)
    if move == 0 { tab.pointer_down() }
  }

  tab.pointer_up()
}

test "a straight drag makes the same marks at any speed, wherever it ends" {
  set_time_limit(4m)
  var rng = random.new(each(1, 2, 3, 4))
  tab = open_tab("/?night=murk-7")
  tab.resize(2200, 800)  // This leaves room beside the last chart.

  // Each line begins in B2 or C5, and runs through the fog. The longer ones leave the chart.
  for length in [1.0, 2.0, 3.0] {
    (x, y) = if rng.chance(0.5) { (1.3, 1.3) } else { (2.3, 4.3) }
    from = (x + rng.float() * 0.4, y + rng.float() * 0.4)
    via = (2.0 + rng.float() * 2.0, 2.2 + rng.float() * 0.6)
    to = (from.0 + (via.0 - from.0) * length, from.1 + (via.1 - from.1) * length)
    drag_line(tab, from, to, 20)
    slowly = showing(tab, 5, "cross")
    expect slowly.words().list().size >= 2

    // The same line now begins on a cross, so it rubs out.
    drag_line(tab, from, to, 1)
    expect tab.count(css("[data-look=cross]")) == 0
    drag_line(tab, from, to, 1)
    expect showing(tab, 5, "cross") == slowly
    expect tab.count(css(".chart:not(#chart-5) [data-look=cross]")) == 0
    tab.click("Undo")
    expect tab.count(css("[data-look=cross]")) == 0
  }
}

test "a drag along the very edge of a row keeps to the row that was pressed" {
  tab = open_tab("/")
  for y in [3.97, 3.98, 3.99, 4.0, 4.01, 4.02] {
    drag_line(tab, (1.5, y), (2.5, y), 1)
    expect showing(tab, 5, "cross") is "B4 C4" | "B5 C5"
    tab.click("Undo")
  }
}

test "a drag in pencil is one step, and one that rubs out takes later pencil but no ink" {
  tab = open_tab("/")
  tab.click(at(5, "C4"))
  tab.click("Pencil")
  draw_through(tab, 5, "A4 B4 D4")
  tab.pointer_up()
  expect showing(tab, 5, "cross") == "A4 B4 C4 D4" and count_marks(tab) == (1, 3)
  tab.click(at(0, "F4"))
  draw_through(tab, 5, each("C4 D4", "D4 C4"))
  tab.pointer_up()
  expect count_marks(tab) == (1, 0) and tab.is_visible("Drop it")
  tab.click("Undo")
  expect count_marks(tab) == (1, 4)
  for _ in 0..2 { tab.click("Undo") }
  expect count_marks(tab) == (1, 0) and tab.is_visible("Drop it")
}

test "each square of a drag is a guess, in the order that it was met" {
  tab = open_tab("/")
  tab.click("Pencil")
  draw_through(tab, 5, "D4 B4 B2")
  tab.pointer_up()
  expect guesses(tab) == ["D4", "C4", "B4", "B3", "B2"].map(name => "A cross on {name} at 4 am")
  expect not tab.is_visible("Ink the opposite") and tab.count(css(".troubled")) == 1
}

test "Pencil the opposite takes a drag's guesses one at a time, from its end" {
  tab = open_tab("/")
  tab.click("Pencil")
  draw_through(tab, 5, "D4 B4 B2")
  tab.pointer_up()
  tab.click("Pencil the opposite")
  expect showing(tab, 5, "boat") == "B2" and guesses(tab).size == 4
  tab.click("Pencil the opposite")
  expect showing(tab, 5, "boat") == "B3" and count_marks(tab) == (0, 4)
  expect guesses(tab) == ["D4", "C4", "B4"].map(name => "A cross on {name} at 4 am")
}
