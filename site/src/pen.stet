// The pointer and the keyboard, as they move over the squares.
import ./game
import ./grid { Area, Square, column_of, nowhere, only, row_of, side }
import ./night { Night }
import ./sheet { Mark, Sheet }
import ./voyage { Hour }

pub data Spot { hour: Hour, square: Square }

// A drag across one chart. It crosses squares out, or rubs crosses out if it began on one. It's
// over if anything else changes the night or its sheet.
data Stroke { night: Night, sheet: Sheet, start: Spot, mark: Mark?, has_written: Bool = false }

var stroke: Stroke? = none

// A drag that ends where it began is followed by a click, which mustn't undo its first mark.
var was_dragged = false
var pointed: Spot? = none

// The one square that the Tab key stops at.
pub var cursor = Spot { hour: 0, square: 0 }

pub fn element_id(spot: Spot) -> HtmlName { "square-{spot.hour}-{spot.square}" }

// A finger doesn't draw, so that it can scroll the page.
pub fn press(spot: Spot, event: PointerEvent) {
  @was_dragged = false
  if event.touch or event.button != 0 or game.tool != :cross { return }
  is_crossed = game.marks.mark_at(spot.hour, spot.square) == :cross
  mark: Mark? = if is_crossed { none } else { :cross }
  @stroke = Stroke { night: game.tonight, sheet: game.marks, start: spot, mark }
}

pub fn enter(spot: Spot) {
  @pointed = spot
  if @stroke is some(it) and (it.night != game.tonight or it.sheet != game.marks) { lift() }
  start = @stroke?.start else return
  if spot.hour != start.hour or spot == start { return }
  if not @was_dragged { draw_on(start) }
  @was_dragged = true
  draw_on(spot)
}

pub fn leave() { @pointed = none }

pub fn lift() { @stroke = none }

// The button can be let go anywhere, even outside the window.
task watch_for_release {
  loop {
    await Window.wait_for(["pointerup", "pointercancel", "blur"])
    lift()
  }
}

fn draw_on(spot: Spot) {
  drawing = @stroke else return
  look = game.survey.look(spot.hour, spot.square)
  if look != (if drawing.mark is none { :cross } else { :fog }) { return }
  game.write(spot.hour, only(spot.square), drawing.mark, joins_last_step: drawing.has_written)
  @stroke = Stroke { ..drawing, sheet: game.marks, has_written: true }
}

pub fn click(spot: Spot, event: PointerEvent) {
  is_from_keyboard = event.click_count == 0
  if is_from_keyboard or not @was_dragged { game.toggle(spot.hour, spot.square, game.tool) }
}

pub fn focus(spot: Spot) {
  @cursor = spot
  @pointed = spot
}

pub fn press_key(spot: Spot, event: KeyEvent) {
  if event.ctrl or event.meta or event.alt { return }
  match event.key {
    "x" | "X" if not event.repeat => game.toggle(spot.hour, spot.square, :cross)
    "b" | "B" if not event.repeat => game.toggle(spot.hour, spot.square, :boat)
    "ArrowLeft" => go(spot, -1, 0)
    "ArrowRight" => go(spot, 1, 0)
    "ArrowUp" => go(spot, 0, -1)
    "ArrowDown" => go(spot, 0, 1)
    "PageUp" => go(spot, -side, 0)
    "PageDown" => go(spot, side, 0)
    else => return
  }

  event.prevent_default()
}

// To the arrow keys, the six charts are one long strip.
fn go(from: Spot, east: Int, south: Int) {
  column = from.hour * side + column_of(from.square) + east
  hour = Hour.of(column.floor_div(side)) else return
  square = Square.of((row_of(from.square) + south) * side + column.floor_mod(side)) else return
  Window.focus(element_id(Spot { hour, square }))
}

// Returns where a boat on the square that's pointed at could be on this chart, if that's an hour
// before or after it.
pub fn in_reach(hour: Hour) -> Area {
  from = @pointed else return nowhere
  possible = game.survey.board.possible
  if (from.hour - hour).abs() != 1 or not possible[from.hour].has(from.square) { return nowhere }
  only(from.square).reach().within(possible[hour])
}
