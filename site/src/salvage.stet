// Reads what it can of a damaged logbook. One stray quote or brace spoils the whole text as JSON,
// so each night's entry is found by its name, and read by itself.
import json { Json }
import ./logbook { Entry, Logbook }
import ./night { Night, all_nights }
import ./sheet { Sheet }

// `lost` has the nights that the text names, but whose entries can't be read. A text that's cut
// short may have lost others, names and all.
pub data Salvage { book: Logbook, lost: List<Night>, is_cut_short: Bool = false }

// Any JSON object reads as this.
data AnyObject is Json {}

// An Entry with none of its fields left out, but for the pencil, which most don't have.
data FullEntry is Json { marks: Sheet, was_solved: Bool, had_hint: Bool }

pub fn read_logbook(text: Str) -> Logbook { read_whole(text) else read_by_night(text).book }

// Returns none if the text isn't damaged.
pub fn Salvage.of(text: Str) -> Salvage? {
  if read_whole(text) is none { read_by_night(text) } else { none }
}

fn read_whole(text: Str) -> Logbook? {
  book = try json.try_decode<Logbook>(text)

  // If the word "entries" is spoiled, they're all skipped as an unknown field.
  if book.is_empty() and all_nights().any(it => not texts_under(it, text).is_empty()) {
    return none
  }

  book
}

fn read_by_night(text: Str) -> Salvage {
  is_json = json.try_decode<AnyObject>(text) is not none
  var entries = Map<Text, Entry>(), lost = List<Night>()
  for night in all_nights() {
    found = texts_under(night, text)
    readable = found.filter_map(it => read_entry(it, is_json))

    // A spoiled name can become this night's, and mustn't take its star.
    if readable.max_by(it => Int(it.outcome())) is some(entry) {
      entries[night.slug()] = entry
    } else if not found.is_empty() {
      lost.push(night)
    }
  }

  Salvage { book: Logbook.of(entries), lost, is_cut_short: not is_json and lacks_its_end(text) }
}

// Every version of the page has written `last_opened` last. Counting braces wouldn't do, since a
// stray one inside an entry leaves a whole text unclosed too.
fn lacks_its_end(text: Str) -> Bool {
  (start, end) = text.cut_text(`"last_opened"`)
  if end is some(rest) { not rest.has('}') } else { start.is_empty() or start.has('{') }
}

// Returns the text after each place where the night's name heads an entry.
fn texts_under(night: Night, text: Str) -> List<Text> {
  name = json.quote(night.slug())
  parts = text.split_text(name).list()
  var found = List<Text>()
  for at in 1..parts.size {
    is_last_opened = parts[at - 1].trim().ends_with(":") and not parts[at].trim().starts_with(":")
    if not is_last_opened { found.push(parts[at]) }
  }

  found
}

fn read_entry(after_name: Str, is_json: Bool) -> Entry? {
  written = try leading_object((try after_name.trim().strip_prefix(":")).trim())

  // In broken JSON, a field that seems to be left out may be on the wrong side of a stray brace.
  // Its default could then give a star to a night that had a hint.
  if not is_json and json.try_decode<FullEntry>(written) is none { return none }
  json.try_decode<Entry>(written)
}

// Returns the start of a text, up to the brace that closes its first.
fn leading_object(text: Str) -> Str? {
  var depth = 0
  for at, byte in text.bytes {
    if byte == '{' { depth += 1 }
    if byte != '}' { continue }
    depth -= 1
    if depth == 0 { return text[..at + 1] }
  }

  none
}
