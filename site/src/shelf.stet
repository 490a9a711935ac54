// Where the logbook is kept in the browser.
import json
import storage
import ./logbook { Logbook }
import ./salvage { Salvage, read_logbook }

const key = "boats-inside-the-fog"

live saved = storage.slot(key, Logbook(), from_text: as_logbook)
pub live book = @saved.value

// This is none unless the text that's saved now is damaged.
pub live salvaged = Salvage.of(try @saved_text.found)
live saved_text = storage.slot<Text>(key, "", from_text: as_written)

fn as_logbook(text: Str) -> Logbook? { read_logbook(text) }
fn as_written(text: Str) -> Text? { text }

pub fn save(change: pure fn(edit Logbook)) {
  // The text may have been damaged without this tab hearing of it.
  @saved_text.read_again()
  if @salvaged is none { return @saved.change(change) }

  damaged = copy @saved_text.value
  is_kept = keep_aside(damaged)
  @saved.read_again()
  @saved.change(change)

  // The slot leaves the damaged text in place if nothing has changed, as after a second hint.
  if is_kept {
    _ = Storage.set_if_unchanged(:local, key, damaged, json.encode(@book))
  }
}

// Keeps a copy where a slot keeps text that it can't read, without replacing an earlier one.
// Returns false if there's no room.
fn keep_aside(text: Str) -> Bool {
  var name = "{key}.unread", number = 1
  while Storage.get(:local, name) is some(kept) and kept != text {
    number += 1
    name = "{key}.unread.{number}"
  }

  Storage.set(:local, name, text)
}
