// The pointer and the keyboard as they move over the squares, and the tool that they mark with.
import browser
import page
import ./draft { Draft }
import ./game
import ./grid { Area, Square, column_of, nowhere, only, row_of, side }
import ./history
import ./line { Point, how_far_along, squares_along }
import ./marking
import ./night { Night }
import ./sheet { Look, Mark }
import ./tonight
import ./voyage { Hour }

// The mark that a plain click makes.
pub var tool = Mark.cross

pub fn choose_tool(mark: Mark) { @tool = mark }

pub fn other_tool() -> Mark { @tool.opposite() }

pub data Spot { hour: Hour, square: Square }

// A drag across one chart. It crosses squares out, or rubs crosses out if it began on one. It's
// over if anything else changes the night or its draft.
data Stroke {
  night: Night,
  draft: Draft,
  start: Spot,
  pointer: Point,
  // The browser can give a square a press that's up to a pixel outside it. The whole drag is moved
  // by this much, so that it begins inside that square.
  nudge: Point,
  mark: Mark?,
  has_written: Bool = false,
}

var stroke: Stroke? = none
pub live is_drawing = @stroke is not none

// A drag that ends where it began is followed by a click, which mustn't undo its first mark.
var was_dragged = false
var pointed: Spot? = none

// The one square that the Tab key stops at.
pub var cursor = Spot { hour: 0, square: 0 }

pub fn element_id(spot: Spot) -> HtmlName { "square-{spot.hour}-{spot.square}" }

// A finger doesn't draw, so that it can scroll the page.
pub fn press(spot: Spot, event: PointerEvent) {
  @was_dragged = false
  if event.touch or event.button != 0 or @tool != :cross { return }
  is_crossed = game.survey.sheet.mark_at(spot.hour, spot.square) == :cross
  mark: Mark? = if is_crossed { none } else { :cross }
  (x, y) = (event.x / event.width, event.y / event.height)
  nudge = Point { x: x.clamp(0.001, 0.999) - x, y: y.clamp(0.001, 0.999) - y }
  pointer = Point {
    x: F64(column_of(spot.square)) + x + nudge.x,
    y: F64(row_of(spot.square)) + y + nudge.y,
  }

  @stroke = Stroke { night: tonight.night, draft: history.draft, start: spot, pointer, nudge, mark }
}

pub fn enter(spot: Spot, event: PointerEvent) {
  @pointed = spot

  // The page may have scrolled under a pointer that hasn't moved.
  drag_to(event.client_x, event.client_y)
}

pub fn leave() { @pointed = none }

pub fn lift() { @stroke = none }

// The pointer can be dragged anywhere, even outside the window.
task follow_pointer {
  run while @is_drawing

  browser.window.on_pointermove(event => drag_to(event.client_x, event.client_y))
}

// The button can be let go anywhere, even outside the window.
task watch_for_release {
  loop {
    await Window.wait_for(["pointerup", "pointercancel", "blur"])
    lift()
  }
}

// A quick pointer jumps, so this draws along the whole line from where it last was.
fn drag_to(window_x: F64, window_y: F64) {
  drawing = @stroke else return
  if drawing.night != tonight.night or drawing.draft != history.draft { return lift() }
  start = drawing.start
  chart = page.rect("#chart-{start.hour} .squares") else panic("every hour has a chart")
  pointer = Point {
    x: (window_x - chart.x) / chart.width * F64(side) + drawing.nudge.x,
    y: (window_y - chart.y) / chart.height * F64(side) + drawing.nudge.y,
  }

  passed = squares_along(drawing.pointer, pointer).plus(only(start.square))
  @stroke = Stroke { ..drawing, pointer }

  // Until it reaches a second square, it may still be a click.
  if passed.size() == 1 { return }
  @was_dragged = true

  // Guesses are listed in the order that the drag met them.
  in_order = passed.squares()
    .sorted_by(it => (it != start.square, how_far_along(drawing.pointer, pointer, it)))
  draw_on(start.hour, in_order)
}

fn draw_on(hour: Hour, passed: [Square]) {
  drawing = @stroke else return
  wanted: Look = if drawing.mark is none { :cross } else { :fog }
  squares =
    passed.filter(it => game.survey.look(hour, it) == wanted and not marking.is_locked(hour, it))
  if squares.is_empty() { return }
  marking.write(hour, squares, drawing.mark, joins_last_step: drawing.has_written)

  // The save may find that another tab has ended the supposition. The drag mustn't go on in ink.
  if drawing.draft.is_in_pencil() and not game.is_in_pencil { return lift() }
  @stroke = Stroke { ..drawing, draft: history.draft, has_written: true }
}

pub fn click(spot: Spot, event: PointerEvent) {
  is_from_keyboard = event.click_count == 0
  if is_from_keyboard or not @was_dragged { marking.toggle(spot.hour, spot.square, @tool) }
}

pub fn focus(spot: Spot) {
  @cursor = spot
  @pointed = spot
}

pub fn press_key(spot: Spot, event: KeyEvent) {
  if event.ctrl or event.meta or event.alt { return }
  match event.key {
    "x" | "X" if not event.repeat => marking.toggle(spot.hour, spot.square, :cross)
    "b" | "B" if not event.repeat => marking.toggle(spot.hour, spot.square, :boat)
    "ArrowLeft" => go(spot, -1, 0)
    "ArrowRight" => go(spot, 1, 0)
    "ArrowUp" => go(spot, 0, -1)
    "ArrowDown" => go(spot, 0, 1)
    "PageUp" => go(spot, -side, 0)
    "PageDown" => go(spot, side, 0)
    else => return
  }

  event.prevent_default()
}

// To the arrow keys, the six charts are one long strip.
fn go(from: Spot, east: Int, south: Int) {
  column = from.hour * side + column_of(from.square) + east
  hour = Hour.of(column.floor_div(side)) else return
  square = Square.of((row_of(from.square) + south) * side + column.floor_mod(side)) else return
  Window.focus(element_id(Spot { hour, square }))
}

// Returns where a boat on the square that's pointed at could be on this chart, if that's an hour
// before or after it.
pub fn in_reach(hour: Hour) -> Area {
  from = @pointed else return nowhere
  possible = game.survey.board.possible
  if (from.hour - hour).abs() != 1 or not possible[from.hour].has(from.square) { return nowhere }
  only(from.square).reach().within(possible[hour])
}
