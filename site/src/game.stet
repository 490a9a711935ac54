// The night that's on the desk, and the marks that have been made on it.
import router
import ./night { Night, first_night }
import ./setter
import ./sheet { Sheet, Survey }

pub live tonight = Night.from_slug(router.query("night") else "") else first_night
pub live puzzle = setter.puzzle_for(@tonight)
pub live survey = Survey.of(@puzzle.evidence.fog, Sheet {})
