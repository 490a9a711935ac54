// Scrolls the notes and the page, so that what the notes have just said can be seen. The notes give
// the id "news" to the opening of a warning, a hint or a solved night's words, "remark" to the
// answer to a click, and "damage" to what's said of the logbook. Scrolling to an id that's absent
// does nothing.
import ./aside
import ./game
import ./grid { Area }
import ./pen { Spot }
import ./pencil
import ./shelf
import ./tonight
import ./voyage { Hour }

// This draws nothing.
pub view KeepNewsInSight() {
  // A guess that brings nothing new changes none of these, so the list of guesses stays put.
  task show_news {
    restart on tonight.night,
      game.is_solved,
      game.is_in_pencil,
      game.warning,
      pencil.finding,
      aside.current,
      aside.times_asked,
      shelf.salvaged

    // It's all done again if the screen is turned. Only the width tells that, since a phone's
    // window changes height as it's scrolled.
    loop {
      for id in ["notes", "reasons"] { Window.scroll(id, 0, 0) }

      // A drag would go on to mark whatever was scrolled under the pointer.
      await until not pen.is_drawing
      if game.advice is some(advice) { show_chart(advice.hour(), game.ringed(advice.hour())) }
      if game.doubted is some(report) { show_chart(report.hour, report.buoy.squares()) }
      Window.scroll_into_view(newest_words())
      (width, _) = Window.size()
      while Window.size().0 == width { await Window.wait_for(["resize"]) }
    }
  }
}

// If there's no room for the whole chart, this shows as many of these squares as it can.
fn show_chart(hour: Hour, squares: Area) {
  Window.scroll_into_view("chart-{hour}")
  for square in reverse squares.squares() {
    Window.scroll_into_view(pen.element_id(Spot { hour, square }))
  }
}

fn newest_words() -> Str {
  if aside.current is some(:remark(_)) { return "remark" }
  is_quiet = aside.current is none and game.warning is none
  if is_quiet and shelf.salvaged is not none { "damage" } else { "news" }
}
