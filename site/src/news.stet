// Scrolls the notes and the page, so that what the notes have just said can be seen.
import ./aside
import ./contents { Part }
import ./game
import ./grid { Area }
import ./pen { Spot }
import ./pencil
import ./tonight
import ./voyage { Hour }

// This draws nothing.
pub view KeepNewsInSight() {
  // A guess that brings nothing new changes none of these, so the list of guesses stays put.
  task show_news {
    restart on tonight.night,
      game.is_solved,
      game.is_in_pencil,
      game.warning,
      pencil.finding,
      aside.current,
      aside.times_asked,
      contents.damage

    // It's all done again if the screen is turned. Only the width tells that, since a phone's
    // window changes height as it's scrolled.
    loop {
      // Scrolling a part that isn't drawn does nothing.
      for part in [Part.notes, Part.details] { Window.scroll(part.name, 0, 0) }

      // A drag would go on to mark whatever was scrolled under the pointer.
      await until not pen.is_drawing
      match contents.topic {
        :hint(advice) => show_chart(advice.hour(), game.ringed(advice.hour()))
        :other_tracks(report) => show_chart(report.hour, report.buoy.squares())
        else => {}
      }

      Window.scroll_into_view(contents.newest.name)
      (width, _) = Window.size()
      while Window.size().0 == width { await Window.wait_for(["resize"]) }
    }
  }
}

// If there's no room for the whole chart, this shows as many of these squares as it can.
fn show_chart(hour: Hour, squares: Area) {
  Window.scroll_into_view("chart-{hour}")
  for square in reverse squares.squares() {
    Window.scroll_into_view(pen.element_id(Spot { hour, square }))
  }
}
