// What the notes have to say. notes.stet draws it, and news.stet keeps the newest of it in sight.
import ./aside
import ./evidence { Report }
import ./game
import ./hint { Hint }
import ./pencil
import ./shelf
import ./supposition { Finding }
import ./trouble { Trouble }

// From the top, the notes have any damage to the logbook, then one topic, and then any remark.
pub type Topic =
  | other_tracks(Report)
  | verdict
  | supposition
  | hint(Hint)
  | warning(Trouble)
  | remark_alone
  | progress
  | where_to_begin

pub live damage = shelf.salvaged

pub live topic: Topic = if game.doubted is some(report) {
  :other_tracks(report)
} else if game.is_solved {
  :verdict
} else if game.is_in_pencil {
  :supposition
} else if game.advice is some(advice) {
  :hint(advice)
} else if game.warning is some(trouble) {
  :warning(trouble)
} else if @remark is not none {
  :remark_alone
} else if game.has_marks {
  :progress
} else {
  :where_to_begin
}

pub live remark = if aside.current is some(:remark(words)) { some(words) } else { none }

// During a supposition, a remark takes the place of a finding that settles nothing.
pub live finding: Finding? = if pencil.finding.is_conclusive() or @remark is none {
  pencil.finding
} else {
  none
}

// The parts of the notes that are scrolled or focused. Each one's name is its element's id.
pub type Part =
  // All the words.
  | notes
  | damage
  // The opening of a warning, a hint or a solved night's words.
  | lead
  // A hint's reasons or a solved night's tracks, which scroll by themselves on a phone.
  | details
  | remark

// Damage is told until the next save, so a warning or anything that's been asked for is newer.
pub live newest: Part = if @remark is not none {
  :remark
} else if @damage is none or game.warning is not none or aside.current is not none {
  :lead
} else {
  :damage
}
