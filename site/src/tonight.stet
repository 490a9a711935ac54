// Which night is open. The address says, or else it's the one that was last opened.
import router
import storage
import ./night { Night, first_night }
import ./setter
import ./shelf

// This is saved by every tab that opens, so in the logbook it could undo another tab's mark.
live bookmark = storage.slot("boats-inside-the-fog-bookmark", "")
live last_opened = @bookmark.found else shelf.book.last_opened

pub live asked_for = router.query("night")
pub live night = Night.from_slug(@asked_for else @last_opened) else first_night
pub live puzzle = setter.puzzle_for(@night)

task remember_the_night {
  restart on @night, @asked_for

  slug = @night.slug()
  @bookmark.set(slug)

  // The address always names the night, so that it can be sent to a friend.
  if @asked_for != slug { router.replace("?night={slug}") }
}
